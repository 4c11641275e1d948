// Notes, names and reasons that have nothing to see. Their types in rows.stet can't rule these out,
// since earlier releases saved some, which still have to be read, shown and corrected.
import calls
import unicode

pub fn is_visible(text: Str) -> Bool {
  text.chars.any(
    c => not (c.is_space() or unicode.category(c) is :control or unicode.is_default_ignorable(c))
  )
}

// Each of these refuses a blank as its type refuses an empty text. `field` is where the text is in
// the call, which is where a form shows the message.
//
// The messages are repeated from rows.stet, since Stet won't take a constant after a `where`. The
// tests fail if the two differ.

pub fn check_note(text: Str, field: Str) {
  check_visible(text, field, "Say what they did for you, in up to 500 characters.")
}

pub fn check_user_name(name: Str, field: Str) {
  check_visible(name, field, "Enter a name of up to 100 characters.")
}

pub fn check_team_name(name: Str, field: Str) {
  check_visible(name, field, "Enter a name of up to 30 characters.")
}

pub fn check_reason(reason: Str) {
  check_visible(reason, "reason", "Give a reason, in up to 200 characters.")
}

fn check_visible(text: Str, field: Str, message: Str) {
  if not is_visible(text) { fail calls.invalid(message, field: field) }
}
