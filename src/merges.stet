// The staff's calls for merging duplicates, and for undoing a merge.
import calls { Seen }
import server/backend { Staff, Tx, User }
import ./cards { Card, Version, card, unchanged_id }
import ./history { Event }
import ./state { State }

export mutation merge(
  _: Staff,
  edit db: State,
  edit tx: Tx,
  duplicate: Seen<Version>,
  into: Seen<Version>,
) {
  db.merge(edit tx, unchanged_id(db, duplicate), unchanged_id(db, into))
}

export mutation undo(_: Staff, edit db: State, edit tx: Tx, merged: Seen<Version>) {
  db.undo_merge(edit tx, unchanged_id(db, merged))
}

// `undoable` is the merged idea, if this is a merge that still stands.
pub data LoggedMerge { event: Event, undoable: Card? }

const max_recent = 30

// The latest merges and undos, newest first.
export query recent(staff: Staff, db: State) -> List<LoggedMerge> {
  var logged = List<LoggedMerge>(), moved_since = Set<Int>()
  for row in db.decisions.all().reversed() {
    decision = row.value()
    if decision.ruling is :marked(_, _) { continue }
    id = decision.idea_id
    stands = decision.ruling is :merged(_) and not moved_since.has(id)
    moved_since.add(id)
    logged.push(LoggedMerge {
      event: history.event(db, row.key(), decision),
      undoable: if stands { card(db, User.of_staff(staff), id) } else { none },
    })

    if logged.size == max_recent { break }
  }

  logged
}
