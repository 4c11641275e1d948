// Notes and names that have nothing to see. Their types in rows.stet can't rule these out, since
// earlier releases saved some, which still have to be read, shown and corrected.
import unicode

pub fn is_visible(text: Str) -> Bool {
  text.chars.any(
    c => not (c.is_space() or unicode.category(c) is :control or unicode.is_default_ignorable(c))
  )
}
