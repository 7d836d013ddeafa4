// How alike two titles are. This only suggests duplicates, and a person always decides.
import text_search
import unicode

const filler_words: List<Text> = [
  "a", "ability", "able", "add", "allow", "an", "and", "are", "as", "at", "be", "by", "can", "for",
  "from", "have", "i", "in", "into", "is", "it", "let", "me", "my", "need", "of", "on", "option",
  "or", "our", "please", "should", "so", "support", "that", "the", "this", "to", "up", "us", "want",
  "way", "we", "when", "with", "would",
]

// The words that say what a title is about, without case, accents or common English endings.
pub fn keywords(title: Str) -> Set<Text> {
  var spaced = ""
  for letter in text_search.fold(title).chars {
    spaced.push_char(if unicode.is_word_char(letter) { letter } else { ' ' })
  }

  var found = Set<Text>()
  for word in spaced.words() {
    if not filler_words.has(word) { found.add(stem(word)) }
  }

  found
}

fn stem(word: Str) -> Text {
  endings: [Str] = ["ings", "ing", "ed", "es", "s", "e"]
  for ending in endings {
    if word.strip_suffix(ending) is some(rest) and rest.size >= 3 { return rest }
  }

  word
}

// The percentage of their keywords that two titles share.
pub fn score(first: Set<Text>, second: Set<Text>) -> Int {
  shared = first.count(word => second.has(word))
  if shared == 0 { 0 } else { 200 * shared / (first.size + second.size) }
}

test "titles are alike if they have the same keywords, however those are written" {
  csv = keywords("Export reports to CSV")
  expect score(csv, keywords("Please add CSV-exporting for a “Report”!")) == 100
  expect score(csv, keywords("Scheduled reports")) == 40
  expect score(csv, keywords("Reply to a comment")) == 0
  expect score(keywords(""), keywords("to the")) == 0
  expect score(keywords("Тёмная тема"), keywords("тема тёмная")) == 100
}
