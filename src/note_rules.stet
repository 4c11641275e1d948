// The tests behind the rules about notes. Each compares the State before a change with the one
// after it.
part of state

fn are_own_notes(before: State, after: State, user_id: Str) -> Bool {
  after.notes.all_old_rows(before.notes, note => note.credit.author_id == user_id)
    and after.notes.all_new_values(before.notes, note => note.credit.author_id, id => id == user_id)
}

fn are_new_notes_truthful(before: State, after: State, now: Moment) -> Bool {
  after.notes.all_changes(before.notes, (_, old_note, new_note) => {
    (none, some(note)) = (old_note, new_note) else return true
    note.written_at == now
      and before.seats.get(note.credit.author_id)?.team_id == note.credit.author_team
      and before.seats.get(note.credit.recipient_id)?.team_id == note.credit.recipient_team
  })
}

fn have_only_words_changed(before: State, after: State) -> Bool {
  after.notes.all_changes(before.notes, (_, old_note, new_note) => {
    (some(was), some(note)) = (old_note, new_note) else return true
    note.credit == was.credit and note.written_at == was.written_at and note.month == was.month
  })
}

fn are_other_months_untouched(before: State, after: State, now: Moment) -> Bool {
  after.notes.all_changes(before.notes, (_, old_note, new_note) => match (old_note, new_note) {
    (none, some(note)) | (some(note), none) => note.month == before.calendar.month_at(now)
    else => true
  })
}

fn are_authors_within_limit(before: State, after: State, now: saved_state.ChangeTime) -> Bool {
  after.notes.all_new_values(
    before.notes,
    note => note.credit.author_id,
    id => after.recent_note_count(id, now) <= max_recent_notes,
  )
}

const max_recent_notes = 50

// Counts someone's notes from the last 24 hours. One that's dated in the future isn't among them,
// or else a clock that once ran fast could silence its author until that date.
fn State.recent_note_count(self, author_id: Str, now: saved_state.ChangeTime) -> Int {
  spec recent = @written_lately(author_id, now)
  claim result == recent.size()

  spec var uncounted = recent
  var count = 0
  for row in @notes.all_with_key(it => it.author, author_id) {
    invariant count + uncounted.size() == recent.size()
    invariant every id: Text {
      uncounted.has(id) == (recent.has(id) and _rest.rows_left().has(id))
    }

    if now - 24h < row.value().written_at <= now { count += 1 }
    spec uncounted = uncounted.without(row.key())
  }

  count
}
