// Posting an idea, reading one and rewording it.
import calls { Edit }
import server/backend { Tx, User }
import ../share/wording { Wording }
import ./cards { Card, card }
import ./legibility { check_readable }
import ./state { State }

pub data IdeaPage {
  card: Card,
  wording: Wording,
  may_reword: Bool,
  is_followed: Bool,
  home: Card?,        // the combined idea, if this one has been merged
  parts: List<Part>,  // this idea, and then everything that's merged into it
}

// `by_way_of` is the title of the idea that it was merged into, unless that's the one on the page.
pub data Part { card: Card, own_votes: Int, by_way_of: Text? }

export query one(user: User, db: State, id: Int) -> IdeaPage {
  (idea, home) = (db.idea(id), db.home_of(id))
  IdeaPage {
    card: card(db, user, id),
    wording: idea.wording,
    may_reword: db.reword_refusal(user, id) is none,
    is_followed: db.is_following(user, id),
    home: if home == id { none } else { card(db, user, home) },
    parts: db.family_of(id).map(member => part_of(db, user, id, member)),
  }
}

fn part_of(db: State, user: User, whole: Int, id: Int) -> Part {
  var piece = Part { card: card(db, user, id), own_votes: db.votes_on(id), by_way_of: none }
  if id != whole and db.idea(id).merge is some(merge) and merge.into != whole {
    piece.by_way_of = db.idea(merge.into).wording.title
  }

  piece
}

export mutation post(
  user: User,
  edit db: State,
  edit tx: Tx,
  wording: Wording,
  with_vote: Bool = false,
) -> Int {
  db.check_may_post(user, tx.now)
  check_readable(wording.title, "title")
  id = db.post(tx, wording)
  if with_vote {
    state.check_may_vote(user)
    db.place_vote(edit tx, id)
  }

  id
}

export mutation reword(user: User, edit db: State, id: Int, change: Edit<Wording>) -> Wording {
  claim before State.reword(_, changed, _, _) {
    last State.reword_refusal(user: user, id: changed) returned none
  }

  if db.reword_refusal(user, id) is some(reason) { fail calls.forbidden(reason) }
  saved = db.idea(id).wording
  wording = change.over(saved)
  if wording.title != saved.title { check_readable(wording.title, "title") }
  db.reword(id, wording, state.is_staff(user))
  wording
}
