// Finding the ideas that may be the same request in other words.
import server/backend { Staff, User }
import ./cards { Card, card }
import ./likeness
import ./search
import ./state { State }

const max_similar = 4
const max_candidates = 8

// The combined ideas that are most like this title. Closed ones are included, since someone who is
// about to ask for a finished feature would want to know.
export query similar(user: User, db: State, title: Text) -> List<Card> {
  var ids = most_like(db, title)
  ids.truncate(max_similar)
  ids.map(id => card(db, user, id))
}

// The ideas that this one could be merged with and that match what was typed, likeliest first.
export query candidates(staff: Staff, db: State, id: Int, typed: Text) -> List<Card> {
  found = search.matching(db, typed)
  var in_order = Set.of(most_like(db, db.idea(id).wording.title).filter(other => found.has(other)))
  for other in found { in_order.add(other) }

  var offered = List<Card>()
  for other in in_order {
    if offered.size == max_candidates { break }
    if other != id and db.status_of(other).is_active {
      offered.push(card(db, User.of_staff(staff), other))
    }
  }

  offered
}

// A combined idea is as close as the closest of its parts.
fn most_like(db: State, title: Str) -> List<Int> {
  wanted = likeness.keywords(title)
  var scores = Map<Int, Int>()
  for row in db.ideas.all() {
    score = likeness.score(likeness.keywords(row.value().wording.title), wanted)
    if score == 0 { continue }
    edit best = scores.get_or_insert(db.home_of(row.key()), 0)
    best = max(best, score)
  }

  scores.map((id, score) => (-score, id)).sorted().map(((_, id)) => id)
}
