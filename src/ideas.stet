// Posting ideas, and reading them.
import server/backend { Tx, User }
import ../share/wording { Wording }
import ./state { State }

export query titles(_: User, db: State) -> List<Text> {
  db.ideas.all().map(row => row.value().wording.title)
}

export mutation post(_: User, edit db: State, edit tx: Tx, wording: Wording) -> Int {
  db.post(tx, wording)
}
