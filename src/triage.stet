// What staff decide about ideas. Each decision names the version of the idea that the person saw,
// and is refused if there's a newer one.
import calls { Seen }
import server/backend { Staff, Tx }
import ../share/status { Status }
import ../share/wording { Details }
import ./cards { Version, unchanged_id }
import ./state { database, State }

export mutation set_status(
  _: Staff,
  edit db: State,
  edit tx: Tx,
  seen: Seen<Version>,
  status: Status,
  reason: Details = "",
) {
  db.set_status(edit tx, unchanged_id(db, seen), status, reason)
}

// How many people would be told of a decision. The status dialog and the merge dialog share this
// call, and the second has no status to send.
export query audience_size(staff: Staff, id: Int, status: Status?) -> Int {
  (db, accounts) = (database.state(), database.members())
  match status {
    some(proposed) => db.status_audience_size(staff, id, proposed, accounts)
    none => db.merge_audience_size(staff, id, accounts)
  }
}
