// Finding the ideas that may be the same request in other words.
import server/backend { Staff, Tx, User }
import ./cards { Card, card }
import ./likeness
import ./search
import ./state { State }

const max_similar = 4
const max_candidates = 8

// The combined ideas that are most like this title. Closed ones are included, since someone who is
// about to ask for a finished feature would want to know.
export query similar(user: User, db: State, title: Text) -> List<Card> {
  var ids = most_like(db, title)
  ids.truncate(max_similar)
  ids.map(id => card(db, user, id))
}

// The ideas that this one could be merged with and that match what was typed, likeliest first.
export query candidates(staff: Staff, db: State, id: Int, typed: Text) -> List<Card> {
  found = search.matching(db, typed)
  var in_order = Set.of(most_like(db, db.idea(id).wording.title).filter(other => found.has(other)))
  for other in found { in_order.add(other) }

  var offered = List<Card>()
  for other in in_order {
    if offered.size == max_candidates { break }
    if other != id and db.status_of(other).is_active {
      offered.push(card(db, User.of_staff(staff), other))
    }
  }

  offered
}

// A combined idea is as close as the closest of its parts.
fn most_like(db: State, title: Str) -> List<Int> {
  wanted = likeness.keywords(title)
  var scores = Map<Int, Int>()
  for row in db.ideas.all() {
    score = likeness.score(likeness.keywords(row.value().wording.title), wanted)
    if score == 0 { continue }
    edit best = scores.get_or_insert(db.home_of(row.key()), 0)
    best = max(best, score)
  }

  scores.map((id, score) => (-score, id)).sorted().map(((_, id)) => id)
}

// ## Pairs for staff to look at

pub data Pair { older: Card, newer: Card }

const max_pairs = 10
const least_pair_score = 50

// Only the newest ideas are compared with the rest, which keeps this quick on a large board.
const max_compared = 100

data Keyed { id: Int, words: Set<Text> }

export query pairs(staff: Staff, db: State) -> List<Pair> {
  user = User.of_staff(staff)
  likely_pairs(db)
    .map(((older, newer)) => Pair { older: card(db, user, older), newer: card(db, user, newer) })
}

// Each pair has the older idea first.
pub fn likely_pairs(db: State) -> List<(Int, Int)> {
  active =
    db.active_ideas().map(id => Keyed { id, words: likeness.keywords(db.idea(id).wording.title) })
  apart = homes_kept_apart(db)
  var found = List<(Int, Int)>()
  for position in reverse max(0, active.size - max_compared)..active.size {
    newer = active[position]
    older_id = closest(newer, active[..position], apart) else continue
    found.push((older_id, newer.id))
    if found.size == max_pairs { break }
  }

  found
}

// Keeping two ideas apart also keeps apart the combined ideas that they now belong to.
fn homes_kept_apart(db: State) -> Set<(Int, Int)> {
  Set.of(db.kept_apart.all().keys().map(((id, other_id)) => {
    (home, other_home) = (db.home_of(id), db.home_of(other_id))
    (min(home, other_home), max(home, other_home))
  }))
}

fn closest(newer: Keyed, older_ideas: [Keyed], apart: Set<(Int, Int)>) -> Int? {
  var best_id: Int? = none, best_score = least_pair_score - 1
  for older in older_ideas {
    score = likeness.score(older.words, newer.words)
    if score > best_score and not apart.has((older.id, newer.id)) {
      (best_id, best_score) = (some(older.id), score)
    }
  }

  best_id
}

export mutation keep_apart(_: Staff, edit db: State, edit tx: Tx, id: Int, other_id: Int) {
  db.check_idea_exists(id)
  db.check_idea_exists(other_id)
  db.keep_apart(id, other_id, tx.now)
}
