// What staff decide about ideas. Each decision names the version of the idea that the person saw,
// and is refused if there's a newer one.
import calls { Seen }
import server/backend { Staff, Tx }
import ../share/status { Status }
import ./cards { Version }
import ./state { State }

export mutation set_status(
  _: Staff,
  edit db: State,
  edit tx: Tx,
  seen: Seen<Version>,
  status: Status,
) {
  db.set_status(tx, unchanged_id(db, seen), status)
}

fn unchanged_id(db: State, seen: Seen<Version>) -> Int {
  id = seen.value.id
  message = "“{db.idea(id).wording.title}” has changed since you saw it. Check it, and try again."
  seen.check_unchanged(cards.version(db, id), message)
  id
}
