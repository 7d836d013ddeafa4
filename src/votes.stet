// Placing votes and taking them back. Each call moves one vote, and doesn't set a number, so calls
// from a screen that's behind, or from two devices at once, add up to what the person pressed.
import server/backend { Tx, User }
import ./state { State }

pub data Balance { allowance: Int, placed: Int, spare: Int, may_vote: Bool, has_backed: Bool }

export query balance(user: User, db: State) -> Balance {
  wallet = db.own_wallet(user)
  Balance {
    allowance: wallet.allowance,
    placed: wallet.placed(),
    spare: wallet.spare,
    may_vote: state.may_vote(user),
    has_backed: db.has_backed(user),
  }
}

export mutation place(user: User, edit db: State, edit tx: Tx, id: Int) {
  state.check_may_vote(user)
  db.place_vote(edit tx, id)
}

export mutation take_back(_: User, edit db: State, edit tx: Tx, id: Int) {
  db.take_back_vote(tx, id)
}
