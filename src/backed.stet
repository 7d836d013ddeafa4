// What became of everything that a customer has backed.
import server/backend { User }
import ../share/status { Status }
import ./cards { Card, card }
import ./rows { Backing }
import ./state { State }

// An idea as it stands today, and what the customer backed that's now part of it.
pub data Outcome { card: Card, trails: List<Trail> }

// One idea that they backed. `merged_at` is none if it's the outcome's own idea.
pub data Trail { key id: Int, title: Text, merged_at: Moment?, fate: Fate }

pub type Fate =
  | placed(votes: Int)
  | given_back(votes: Int, status: Status, at: Moment)
  | released(votes: Int, at: Moment)  // because their account was disabled
  | taken_back

// These go by when any part was first backed, newest first, so rows don't move as they vote.
export query outcomes(user: User, db: State) -> List<Outcome> {
  var by_home = Map<Int, List<Trail>>()
  for backing in db.own_backings(user) {
    by_home.get_or_insert(db.home_of(backing.idea_id), []).push(trail(db, backing))
  }

  by_home
    .map((home, trails) => Outcome { card: card(db, user, home), trails: trails.reversed() })
    .reversed()
}

fn trail(db: State, backing: Backing) -> Trail {
  idea = db.idea(backing.idea_id)
  Trail {
    id: backing.idea_id,
    title: idea.wording.title,
    merged_at: idea.merge?.at,
    fate: fate(backing),
  }
}

fn fate(backing: Backing) -> Fate {
  if backing.votes > 0 { return :placed(backing.votes) }
  refund = backing.refund else return :taken_back
  status = refund.status else return :released(refund.votes, refund.at)
  :given_back(refund.votes, status, refund.at)
}
