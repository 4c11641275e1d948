// Writing a note, and what its author can do to it afterward.
import calls { Edit, Seen }
import server/backend { Tx, User }
import ./rows { NoteText }
import ./state { State }

// What an author saw of a note when they chose to delete it.
pub data Wording { id: Text, text: NoteText }

// A repeat goes on the wall like any other note, but adds nothing to the ranking.
pub type Posted = counted | repeat

export mutation write(
  user: User,
  edit db: State,
  edit tx: Tx,
  recipient_id: Text,
  text: NoteText,
) -> Posted {
  so_far = db.credits_in(db.viewer(user), db.calendar.month_at(tx.now))
  db.write_note(edit tx, recipient_id, text)
  is_repeat = so_far.any(it => it.author_id == user.id and it.recipient_id == recipient_id)
  if is_repeat { :repeat } else { :counted }
}

export mutation reword(
  user: User,
  edit db: State,
  edit tx: Tx,
  id: Text,
  text: Edit<NoteText>,
) -> NoteText {
  saved = db.own_note(db.viewer(user), tx, id)
  new_text = text.over(saved.text)
  if new_text != saved.text { db.reword_note(id, new_text) }
  new_text
}

export mutation delete(user: User, edit db: State, edit tx: Tx, seen: Seen<Wording>) {
  id = seen.value.id
  saved = db.own_note(db.viewer(user), tx, id)
  if saved.month != db.calendar.month_at(tx.now) {
    fail calls.invalid("That month's ranking is final, so the note stays. You can still reword it.")
  }

  seen.check_unchanged(Wording { id, text: saved.text })
  db.remove_note(id)
}
