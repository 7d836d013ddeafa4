// Posting ideas, and reading them.
import server/backend { Tx, User }
import ../share/wording { Wording }
import ./state { State }

export mutation post(_: User, edit db: State, edit tx: Tx, wording: Wording) -> Int {
  db.post(tx, wording)
}
