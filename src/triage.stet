// What staff decide about ideas. Each decision names the version of the idea that the person saw,
// and is refused if there's a newer one.
import calls { Seen }
import server/backend { Staff, Tx }
import ../share/status { Status }
import ../share/wording { Details }
import ./cards { Version, unchanged_id }
import ./state { State }

export mutation set_status(
  _: Staff,
  edit db: State,
  edit tx: Tx,
  seen: Seen<Version>,
  status: Status,
  reason: Details = "",
) {
  db.set_status(edit tx, unchanged_id(db, seen), status, reason)
}
