// Reading the notes.
import text_search
import time { YearMonth }
import server/backend { Now, User }
import ./account
import ./pages { page_size }
import ./parties { Party, author_of, recipient_of }
import ./rows { Note, NoteText, Reason }
import ./state { FoundNote, State, Viewer }

// Only its author gets the card of a hidden note, which has the manager's reason in `hidden_for`.
// `is_uncounted` marks a note that's on the wall though its month leaves it out. It has nothing to
// do with repeats, and only keeps that name since it's a field of the call.
pub data Card {
  key id: Text,
  text: NoteText,
  author: Party,
  recipient: Party,
  written_at: Moment,
  is_edited: Bool,
  hidden_for: Reason?,
  is_uncounted: Bool,
  may_edit: Bool,
  may_delete: Bool,
  may_report: Bool,
  may_hide: Bool,
}

// A note has to match each part that's set. Either of its teams can match `team_id`.
pub data Filter {
  is_from_me: Bool = false,
  is_to_me: Bool = false,
  recipient_id: Text = "",
  team_id: Text = "",
  search: Text = "",
}

// `next` is what to pass as `before` for the following page, if there is one.
pub data WallPage { cards: List<Card>, next: Text? }

// Gives the newest notes first.
export query page(user: User, db: State, now: Now, filter: Filter, before: Text = "") -> WallPage {
  // Each card has its own note's words, and a hidden one is only under its author's "From you".
  claim if succeeds {
    every card in result.cards {
      db.saved_note(card.id) is some(note)
        and card.text == note.text
        and card.hidden_for == db.saved_hiding(card.id)?.reason
        and (db.saved_hiding(card.id) is none
          or (filter.is_from_me and note.credit.author_id == user.id))
    }
  }

  // A note on the wall is marked exactly when its month's figures leave it out.
  claim if succeeds {
    every card in result.cards {
      card.is_uncounted == (db.saved_hiding(card.id) is none and db.is_left_out(card.id))
    }
  }

  (viewer, this_month) = (db.viewer(user), db.calendar.month_at(now))
  folded = Filter { ..filter, search: folded_words(filter.search) }
  found = db.page_of_notes(
    viewer,
    before,
    page_size,
    filter.is_from_me,
    note => folded.accepts(db, viewer, note),
  )
  WallPage { cards: found.items.map(it => card_for(db, viewer, this_month, it)), next: found.next }
}

// The search has to be folded already, since it may be long and this runs for every note.
fn Filter.accepts(self, db: State, viewer: Viewer, note: Note) -> Bool {
  credit = note.credit
  (not @is_from_me or viewer.id == credit.author_id)
    and (not @is_to_me or viewer.id == credit.recipient_id)
    and (@recipient_id.is_empty() or @recipient_id == credit.recipient_id)
    and (@team_id.is_empty() or @team_id == credit.author_team or @team_id == credit.recipient_team)
    and (@search.is_empty() or searched_text(db, note).contains(@search))
}

// A folded search has no line break, so no match runs from one of these into the next.
fn searched_text(db: State, note: Note) -> Text {
  author = account.name_of(db, note.credit.author_id)
  recipient = account.name_of(db, note.credit.recipient_id)
  "{folded_words(author)}\n{folded_words(recipient)}\n{folded_words(note.text)}"
}

// A search ignores case and accents, and takes any run of white space for one space.
//
// `lookalikes.as_shown` won't do, since it also drops invisible characters, which would change what
// a search finds. Nor will `unicode.words`, which takes U+FEFF for a space though a card shows no
// gap there. One pass is also up to twice as fast, and this runs for every note.
fn folded_words(text: Str) -> Text {
  var words = "", is_after_gap = false
  for c in text_search.fold(text).chars {
    if not c.is_space() {
      if is_after_gap and not words.is_empty() { words.push(' ') }
      words.push_char(c)
    }

    is_after_gap = c.is_space()
  }

  words
}

fn card_for(db: State, viewer: Viewer, this_month: YearMonth, found: FoundNote) -> Card {
  FoundNote { id, note, hidden_for, is_left_out } = found
  may_edit = viewer.wrote(note) and hidden_for is none
  Card {
    id,
    text: note.text,
    author: author_of(db, viewer, note.credit),
    recipient: recipient_of(db, viewer, note.credit),
    written_at: note.written_at,
    is_edited: note.is_edited,
    hidden_for,
    is_uncounted: is_left_out and hidden_for is none,
    may_edit,
    may_delete: may_edit and note.month == this_month,
    may_report: not viewer.wrote(note),
    may_hide: viewer.may_hide(note),
  }
}
