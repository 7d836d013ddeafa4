// The rows that the server saves. None of these is sent to the page as it is.
import ../share/wording { Wording }

pub type UserName = Text
  where not it.is_blank() and it.char_count() <= 100, "Enter a name of up to 100 characters."

pub data Idea { wording: Wording, author_id: Text, posted_at: Moment }
