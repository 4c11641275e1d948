// How a claim in another module reads the private tables. These go straight to the rows, and share
// no helper or index with the code that they check. Code can't call them.
part of state

pub spec fn State.saved_note(self, id: Str) -> Note? { @notes.row(id) }
pub spec fn State.saved_hiding(self, note_id: Str) -> Hiding? { @hidings.row(note_id) }
pub spec fn State.is_left_out(self, note_id: Str) -> Bool { @left_out.row(note_id) is not none }
pub spec fn State.saved_seat(self, person_id: Str) -> Seat? { @seats.row(person_id) }
pub spec fn State.seated_ids(self) -> [Text] { @seats.entries().map(entry => entry.0) }

// Who thanked whom in one month, in the order of the notes' ids, which is oldest first. The notes
// that it leaves out, for being hidden, aren't among them.
pub spec fn State.saved_credits(self, month: YearMonth) -> [Credit] {
  @notes.entries()
    .filter(entry => entry.1.month == month and not @is_left_out(entry.0))
    .map(entry => entry.1.credit)
}

// The notes that someone wrote less than 24 hours before `now`, and not after it.
pub spec fn State.written_lately(self, author_id: Str, now: Moment) -> SpecMap<Text, Note> {
  @notes.contents().filter((_, note) => {
    age = now.micros() - note.written_at.micros()
    note.credit.author_id == author_id and 0 <= age < 86_400_000_000
  })
}

// Whether `at` is the time of the last note to this person, or none if there's no note to them.
// A hidden note isn't one.
pub spec fn State.is_last_thanks(self, person_id: Str, at: Moment?) -> Bool {
  if at is none {
    return every id: Text { not @is_note_to(id, person_id) }
  }

  any id: Text {
    @is_note_to(id, person_id) and @notes.row(id)?.written_at == at and every other: Text {
      if @is_note_to(other, person_id) { other <= id }
    }
  }
}

spec fn State.is_note_to(self, id: Str, person_id: Str) -> Bool {
  @notes.row(id) is some(note)
    and note.credit.recipient_id == person_id
    and @hidings.row(id) is none
}

pub spec fn State.is_insider(self, user: User) -> Bool {
  user.role >= Role.manager.rank() or @seats.row(user.id) is not none
}

// Whether nothing has changed since `was`, apart from the note with this id.
pub spec fn State.differs_only_in_note(self, was: State, id: Str) -> Bool {
  @notes.differs_only_at(was.notes, id) and identical(self, State { ..was, notes: @notes })
}
