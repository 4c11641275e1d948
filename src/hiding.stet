// Taking a note off the wall, and putting it back, which only a manager does.
import calls { Seen }
import server/backend { Staff, Tx }
import ./account
import ./blanks
import ./notes { Wording }
import ./pages { page_size }
import ./parties { Party, author_of, recipient_of }
import ./rows { NoteText, Reason }
import ./state { FoundHiding, State, Viewer, as_manager, finished_months_stay }

export mutation hide(
  manager: Staff,
  edit db: State,
  edit tx: Tx,
  seen: Seen<Wording>,
  reason: Reason,
) {
  spec note_id = seen.value.id
  claim succeeds
    == ((old db).saved_note(note_id) is some(was)
      and (old db).saved_hiding(note_id) is none
      and was.credit.author_id != old tx.user_id
      and was.text == seen.value.text
      and blanks.is_visible(reason))
  claim if succeeds {
    db.saved_hiding(note_id)?.reason == reason and db.differs_only_in_hiding(old db, note_id)
  }

  claim if succeeds {
    every key: Text {
      db.saved_report(key)
        == if (old db).saved_report(key)?.note_id == note_id {
          none
        } else {
          (old db).saved_report(key)
        }
    }
  }

  claim if succeeds { db.keeps_finished_months(old db, old tx.now) }

  id = seen.value.id
  note = db.note_to_hide(manager, tx, id)
  seen.check_unchanged(Wording { id, text: note.text })
  blanks.check_reason(reason)
  db.hide_note(edit tx, id, reason)
  proof finished_months_stay(old db, db, id, tx.now)
}

// `hiding_id` keeps a screen that's out of date from undoing a later hiding of the same note.
pub data Occasion { note_id: Text, hiding_id: Text }

export mutation restore(manager: Staff, edit db: State, edit tx: Tx, seen: Seen<Occasion>) {
  spec id = seen.value.note_id
  claim succeeds
    == ((old db).saved_note(id) is some(note)
      and note.credit.author_id != old tx.user_id
      and (old db).saved_hiding(id)?.id == seen.value.hiding_id)
  claim if succeeds {
    db.saved_hiding(id) is none and db.differs_only_in_hiding(old db, id)
  }

  claim every key: Text { db.saved_report(key) == (old db).saved_report(key) }
  claim if succeeds { db.keeps_finished_months(old db, old tx.now) }

  note_id = seen.value.note_id
  hiding = db.hiding_to_undo(manager, tx, note_id)
  seen.check_unchanged(Occasion { note_id, hiding_id: hiding.id })
  db.restore_note(note_id, tx.now)
  proof finished_months_stay(old db, db, note_id, tx.now)
}

pub data HiddenNote {
  occasion: Occasion,
  author: Party,
  recipient: Party,
  text: NoteText,
  hidden_by: Text,
  hidden_at: Moment,
  reason: Reason,
}

// `next` is what to pass as `before` for the following page, if there is one.
pub data HiddenPage { items: List<HiddenNote>, next: Text? }

// Gives the latest hidden first.
export query page(manager: Staff, db: State, before: Text = "") -> HiddenPage {
  viewer = as_manager(manager)
  found = db.page_of_hidings(manager, before, page_size)
  HiddenPage { items: found.items.map(it => describe(db, viewer, it)), next: found.next }
}

fn describe(db: State, viewer: Viewer, found: FoundHiding) -> HiddenNote {
  FoundHiding { note_id, note, hiding } = found
  HiddenNote {
    occasion: Occasion { note_id, hiding_id: hiding.id },
    author: author_of(db, viewer, note.credit),
    recipient: recipient_of(db, viewer, note.credit),
    text: note.text,
    hidden_by: account.name_of(db, hiding.manager_id),
    hidden_at: hiding.hidden_at,
    reason: hiding.reason,
  }
}
