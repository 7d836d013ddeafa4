// What people write. A form shows the message that follows each `where`.
import unicode

pub type Title = Text
  where not unicode.trim(it).is_empty() and it.char_count() <= 100,
    "Give the idea a title of up to 100 characters."

pub type Details = Text where it.char_count() <= 2_000, "Keep this to 2,000 characters."

pub data Wording { title: Title, details: Details = "" }

pub type Message = Text
  where not unicode.trim(it).is_empty() and it.char_count() <= 2_000,
    "Write something, in up to 2,000 characters."
