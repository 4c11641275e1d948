// Names are saved as they were typed, but compared as they look.
import unicode

// Leaves out what a page doesn't show: invisible characters, and extra spaces.
pub fn as_shown(name: Str) -> Text {
  visible = unicode.split_where(name, unicode.is_default_ignorable).join("")
  unicode.words(visible).join(" ")
}

// Names that look alike, whatever their case, have the same key.
pub fn key_of(name: Str) -> Text { unicode.name_key(as_shown(name)) }
