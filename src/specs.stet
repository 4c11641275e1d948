// How a claim in another module reads the private tables. These go straight to the rows, and share
// no helper or index with the code that they check. Code can't call them.
part of state

pub spec fn State.saved_note(self, id: Str) -> Note? { @notes.row(id) }
pub spec fn State.saved_report(self, id: Str) -> Report? { @reports.row(id) }
pub spec fn State.saved_hiding(self, note_id: Str) -> Hiding? { @hidings.row(note_id) }
pub spec fn State.is_left_out(self, note_id: Str) -> Bool { @left_out.row(note_id) is not none }
pub spec fn State.saved_seat(self, person_id: Str) -> Seat? { @seats.row(person_id) }
pub spec fn State.seated_ids(self) -> [Text] { @seats.entries().map(entry => entry.0) }

// Whether no open team but this one has a name that looks like `name`.
pub spec fn State.is_name_free(self, team_id: Str, name: Str) -> Bool {
  every id: Text {
    if id != team_id and @teams.row(id) is some(team) and not team.is_closed {
      lookalikes.key_of(team.name) != lookalikes.key_of(name)
    }
  }
}

// One month's notes, in the order of their ids, which is oldest first. The notes that it leaves
// out, for being hidden, aren't among them.
pub spec fn State.saved_month(self, month: YearMonth) -> [(Text, Note)] {
  @notes.entries().filter(entry => entry.1.month == month and not @is_left_out(entry.0))
}

// Who thanked whom in those notes.
pub spec fn State.saved_credits(self, month: YearMonth) -> [Credit] {
  @saved_month(month).map(entry => entry.1.credit)
}

// The notes that one month leaves out.
pub spec fn State.left_out_of(self, month: YearMonth) -> SpecMap<Text, Note> {
  @notes.contents().filter((id, note) => note.month == month and @is_left_out(id))
}

// The notes that someone wrote less than 24 hours before `now`, and not after it.
pub spec fn State.written_lately(self, author_id: Str, now: Moment) -> SpecMap<Text, Note> {
  @notes.contents().filter((_, note) => {
    age = now.micros() - note.written_at.micros()
    note.credit.author_id == author_id and 0 <= age < 86_400_000_000
  })
}

// Someone's open reports, on anyone's notes.
pub spec fn State.reported_by(self, reporter_id: Str) -> SpecMap<Text, Report> {
  @reports.contents().filter((_, report) => report.reporter_id == reporter_id)
}

// Whether `at` is the time of the last note to this person, or none if there's no note to them.
// A hidden note isn't one.
pub spec fn State.is_last_thanks(self, person_id: Str, at: Moment?) -> Bool {
  if at is none {
    return every id: Text { not @is_note_to(id, person_id) }
  }

  any id: Text {
    @is_note_to(id, person_id) and @notes.row(id)?.written_at == at and every other: Text {
      if @is_note_to(other, person_id) { other <= id }
    }
  }
}

spec fn State.is_note_to(self, id: Str, person_id: Str) -> Bool {
  @notes.row(id) is some(note)
    and note.credit.recipient_id == person_id
    and @hidings.row(id) is none
}

pub spec fn Viewer.manages(self) -> Bool { @is_manager }

pub spec fn State.is_insider(self, user: User) -> Bool {
  user.role >= Role.manager.rank() or @seats.row(user.id) is not none
}

// Whether nothing has changed since `was`, apart from the note with this id.
pub spec fn State.differs_only_in_note(self, was: State, id: Str) -> Bool {
  @notes.differs_only_at(was.notes, id) and identical(self, State { ..was, notes: @notes })
}

pub spec fn State.differs_only_in_report(self, was: State, id: Str) -> Bool {
  @reports.differs_only_at(was.reports, id) and identical(self, State { ..was, reports: @reports })
}

// Whether nothing has changed since `was`, apart from the reports, and whether this note is hidden
// and left out.
pub spec fn State.differs_only_in_hiding(self, was: State, id: Str) -> Bool {
  @hidings.differs_only_at(was.hidings, id)
    and @left_out.differs_only_at(was.left_out, id)
    and identical(self, State { ..was, reports: @reports, hidings: @hidings, left_out: @left_out })
}

// Whether every month that's finished by `now` has the same notes to count as in `was`.
pub spec fn State.keeps_finished_months(self, was: State, now: Moment) -> Bool {
  every month: YearMonth {
    if month < was.calendar.month_at(now) {
      identical(@saved_credits(month), was.saved_credits(month))
    }
  }
}

// Hiding or restoring one note changes no other month than that note's.
pub proof fn finished_months_stay(was: State, after: State, id: Str, now: Moment) {
  require after.differs_only_in_hiding(was, id)
  require if was.saved_note(id) is some(note) and note.month < was.calendar.month_at(now) {
    after.is_left_out(id) == was.is_left_out(id)
  }

  claim after.keeps_finished_months(was, now)

  prove every month: YearMonth {
    if month < was.calendar.month_at(now) {
      identical(after.saved_credits(month), was.saved_credits(month))
    }
  } by {
    if month < was.calendar.month_at(now) {
      filter_same(
        was.notes.entries(),
        entry => entry.1.month == month and not after.is_left_out(entry.0),
        entry => entry.1.month == month and not was.is_left_out(entry.0),
      )
    }
  }
}
