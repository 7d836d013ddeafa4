// The staff's calls for merging duplicates, and for undoing a merge.
import calls { Seen }
import server/backend { Staff, Tx }
import ./cards { Version, unchanged_id }
import ./state { State }

export mutation merge(
  _: Staff,
  edit db: State,
  edit tx: Tx,
  duplicate: Seen<Version>,
  into: Seen<Version>,
) {
  db.merge(edit tx, unchanged_id(db, duplicate), unchanged_id(db, into))
}

export mutation undo(_: Staff, edit db: State, edit tx: Tx, merged: Seen<Version>) {
  db.undo_merge(edit tx, unchanged_id(db, merged))
}
