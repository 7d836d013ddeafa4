// Finding ideas by their words. A merged idea's words find the combined idea.
import text_search
import unicode
import ./state { State }

// Returns the combined ideas of which some part has every word that was typed, up to `max_words`.
pub fn matching(db: State, typed: Str) -> Set<Int> {
  words = words_to_find(typed)
  var found = Set<Int>()
  for row in db.ideas.all() {
    wording = row.value().wording
    text = text_search.fold("{wording.title} {wording.details}")
    if words.all(word => text.contains(word)) { found.add(db.home_of(row.key())) }
  }

  found
}

const max_words = 50  // No title has more.

fn words_to_find(typed: Str) -> List<Text> {
  // Each word is looked for in every idea, so a long search could keep the server busy.
  claim result.size <= max_words

  folded = text_search.fold(typed)
  var words = unicode.words(folded)
  words.truncate(max_words)
  words.map(word => Text(word))
}

test "a search keeps its first fifty words" {
  words: List<Text> = List.filled_by(51, i => "word{i}")
  expect words_to_find(words.join("  ")) == words[..50]
}

test "any kind of space separates words" {
  expect words_to_find("Dark{each(" ", "\t", "\n", "\u{3000}")}mode") == ["dark", "mode"]
}
