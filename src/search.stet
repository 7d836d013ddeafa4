// Finding ideas by their words. A merged idea's words find the combined idea.
import text_search
import ./state { State }

// Returns the combined ideas of which some part has every word that was typed.
pub fn matching(db: State, typed: Str) -> Set<Int> {
  folded = text_search.fold(typed)
  words = Set.of(folded.split(' ').list().map(word => Text(word)))
  var found = Set<Int>()
  for row in db.ideas.all() {
    wording = row.value().wording
    text = text_search.fold("{wording.title} {wording.details}")
    if words.all(word => text.contains(word)) { found.add(db.home_of(row.key())) }
  }

  found
}
