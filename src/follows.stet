// Following an idea, and stopping. The page sends what the person wants, and not a toggle, since
// their screen may be behind.
import server/backend { Tx, User }
import ./state { State }

export mutation follow(_: User, edit db: State, edit tx: Tx, id: Int) { db.follow(tx, id) }

export mutation unfollow(_: User, edit db: State, edit tx: Tx, id: Int) { db.unfollow(tx, id) }
