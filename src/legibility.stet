// Whether a title or a name can be read. This isn't part of their types, since some that were saved
// can't be, and those still have to load.
import calls
import unicode

pub fn is_readable(text: Str) -> Bool {
  has_visible_letter_or_digit(text) and not has_control(text)
}

// `field` is "title" or "name".
pub fn check_readable(text: Str, field: Str) {
  claim succeeds == is_readable(text)

  if not has_visible_letter_or_digit(text) {
    fail calls.invalid("A {field} needs at least one visible letter or digit.", field: field)
  }

  if has_control(text) {
    message = "A {field} can't have a control character, such as a tab or a line break."
    fail calls.invalid(message, field: field)
  }
}

fn has_visible_letter_or_digit(text: Str) -> Bool {
  text.chars.any(
    c => (unicode.is_letter(c) or unicode.is_digit(c)) and not unicode.is_default_ignorable(c)
  )
}

fn has_control(text: Str) -> Bool {
  text.chars.any(c => unicode.category(c) is :control | :line_separator | :paragraph_separator)
}

test is_readable {
  "7"                                => true
  "\u{663}"                          => true  // an Arabic-Indic three
  "\u{5d0}\u{200f}"                  => true  // a Hebrew letter and a direction mark
  "\u{3164}a"                        => true
  ""                                 => false
  "\u{115f}\u{1160}\u{3164}\u{ffa0}" => false  // These are letters, but ignorable.
  "\u{2800}\u{301}"                  => false  // a blank Braille cell and an accent
  "\u{1f469}"                        => false
  "a\tb"                             => false
  "a\r"                              => false
  "\u{7f}a"                          => false
  "a\u{85}"                          => false
  "a\u{2029}"                        => false
}
