// Keeps what someone wrote from reordering the words around it, as right-to-left letters and hidden
// controls otherwise would (Unicode's UAX #9). It's done as text is shown, so it covers older data.

// For a sentence in plain text, such as a refusal or a mail. In markup, use the view Written.
pub fn isolated(text: Str) -> Text {
  inside = confined(text)
  if inside.chars.any(may_run_leftward) { "\u{2068}{inside}\u{2069}" } else { inside }
}

// The text without whatever could end an isolate early, or keep it open.
pub fn confined(text: Str) -> Text {
  var kept = ""
  for c in text.chars {
    match c {
      '\u{202a}'..='\u{202e}' | '\u{2066}'..='\u{2069}' => {}  // embeddings, overrides and isolates
      '\n' | '\r' | '\u{1c}'..='\u{1e}' | '\u{85}' | '\u{2028}' | '\u{2029}' => kept.push(' ')
      else => kept.push_char(c)
    }
  }

  kept
}

// The right-to-left mark, and the blocks that Unicode sets aside for right-to-left scripts.
fn may_run_leftward(c: Char) -> Bool {
  c is '\u{200f}' | '\u{590}'..='\u{8ff}' | '\u{fb1d}'..='\u{fdff}' | '\u{fe70}'..='\u{fefe}'
    or c is '\u{10800}'..='\u{10fff}' | '\u{1e800}'..='\u{1efff}'
}

test isolated {
  "Dark mode, 夜间模式"      => "Dark mode, 夜间模式"
  "CSV\u{2069}\u{202e}"      => "CSV"
  "\u{5d0} iOS\u{200e}"      => "\u{2068}\u{5d0} iOS\u{200e}\u{2069}"
  "\u{fb50}\u{200c}\u{fe8d}" => "\u{2068}\u{fb50}\u{200c}\u{fe8d}\u{2069}"
  "a\u{2029}\u{663}"         => "\u{2068}a \u{663}\u{2069}"
}
