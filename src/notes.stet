// Writing a note, and what its author can do to it afterward. `State.rules` would hold if these
// refused every call or saved nothing, so each claims just when it's accepted, and what it saves.
import calls { Edit, Seen }
import server/backend { Tx, User }
import ./blanks
import ./rows { Note, NoteText }
import ./state { State }

// What someone saw of a note when they chose to delete, report or hide it.
pub data Wording { id: Text, text: NoteText }

// A repeat goes on the wall like any other note, but adds nothing to the ranking.
pub type Posted = counted | repeat

export mutation write(
  user: User,
  edit db: State,
  edit tx: Tx,
  recipient_id: Text,
  text: NoteText,
) -> Posted {
  claim succeeds
    == ((old db).is_insider(user)
      and blanks.is_visible(text)
      and old tx.user_id != recipient_id
      and (old db).saved_seat(old tx.user_id) is not none
      and (old db).saved_seat(recipient_id) is not none
      and (old db).written_lately(old tx.user_id, old tx.now).size() < 50)
  claim if succeeds {
    any id: Text {
      (old db).saved_note(id) is none
        and db.saved_note(id) is some(note)
        and note.credit.recipient_id == recipient_id
        and note.text == text
        and not note.is_edited
        and db.differs_only_in_note(old db, id)
    }
  }

  // The rule about the limit is proved from this.
  claim if succeeds { db.written_lately(old tx.user_id, old tx.now).size() <= 50 }

  so_far = db.credits_in(db.viewer(user), db.calendar.month_at(tx.now))
  blanks.check_note(text, "text")
  db.write_note(edit tx, recipient_id, text)
  is_repeat = so_far.any(it => it.author_id == user.id and it.recipient_id == recipient_id)
  if is_repeat { :repeat } else { :counted }
}

export mutation reword(
  user: User,
  edit db: State,
  edit tx: Tx,
  id: Text,
  text: Edit<NoteText>,
) -> NoteText {
  // `over` only refuses an edit that began from other words than the saved ones.
  claim succeeds
    == ((old db).is_insider(user)
      and (old db).saved_note(id) is some(was)
      and was.credit.author_id == old tx.user_id
      and (old db).saved_hiding(id) is none
      and text.over(was.text) returns words
      and blanks.is_visible(words))
  claim if succeeds and (old db).saved_note(id) is some(was) {
    result == text.over(was.text)
      and db.saved_note(id)
        == Note { ..was, text: result, is_edited: was.is_edited or result != was.text }
      and db.differs_only_in_note(old db, id)
  }

  saved = db.own_note(db.viewer(user), tx, id)
  new_text = text.over(saved.text)
  blanks.check_note(new_text, "text")
  if new_text != saved.text { db.reword_note(id, new_text) }
  new_text
}

export mutation delete(user: User, edit db: State, edit tx: Tx, seen: Seen<Wording>) {
  claim succeeds
    == ((old db).is_insider(user)
      and (old db).saved_note(seen.value.id) is some(was)
      and was.credit.author_id == old tx.user_id
      and (old db).saved_hiding(seen.value.id) is none
      and was.month == (old db).calendar.month_at(old tx.now)
      and was.text == seen.value.text)
  claim if succeeds {
    db.saved_note(seen.value.id) is none and db.differs_only_in_note(old db, seen.value.id)
  }

  id = seen.value.id
  saved = db.own_note(db.viewer(user), tx, id)
  match db.calendar.stage_of(saved.month, tx.now) {
    :current => {}
    :finished => fail calls.invalid(
      "That month's ranking is final, so the note stays. You can still reword it."
    )
    :to_come => fail calls.invalid(
      "This note is dated in a later month, so it can't be deleted yet. You can still reword it."
    )
  }

  seen.check_unchanged(Wording { id, text: saved.text })
  db.remove_note(id)
}
