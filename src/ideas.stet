// Posting an idea, reading one and rewording it.
import calls { Edit }
import server/backend { Tx, User }
import ../share/wording { Wording }
import ./cards { Card, card }
import ./state { State }

pub data IdeaPage { card: Card, wording: Wording, may_reword: Bool }

export query one(user: User, db: State, id: Int) -> IdeaPage {
  idea = db.idea(id)
  IdeaPage {
    card: card(db, user, id),
    wording: idea.wording,
    may_reword: db.reword_refusal(user, id) is none,
  }
}

export mutation post(
  user: User,
  edit db: State,
  edit tx: Tx,
  wording: Wording,
  with_vote: Bool = false,
) -> Int {
  id = db.post(tx, wording)
  if with_vote {
    state.check_may_vote(user)
    db.place_vote(edit tx, id)
  }

  id
}

export mutation reword(user: User, edit db: State, id: Int, change: Edit<Wording>) -> Wording {
  if db.reword_refusal(user, id) is some(reason) { fail calls.forbidden(reason) }
  wording = change.over(db.idea(id).wording)
  db.reword(id, wording)
  wording
}
