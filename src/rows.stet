// The rows that the server saves. A form shows the message that follows each `where`.
import unicode

pub type UserName = Text
  where not unicode.trim(it).is_empty() and it.char_count() <= 100,
    "Enter a name of up to 100 characters."

pub type TeamName = Text
  where not unicode.trim(it).is_empty() and it.char_count() <= 30,
    "Enter a name of up to 30 characters."

pub type Color = coral | teal | amber | violet | green | blue | pink | olive | cyan | slate

// A team is closed and never erased, so that old notes can still name it.
pub data Team { name: TeamName, color: Color, is_closed: Bool = false }
