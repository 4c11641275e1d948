// The tests behind the rules about notes. Each compares the State before a change with the one
// after it.
part of state

fn are_own_notes(before: State, after: State, user_id: Str) -> Bool {
  after.notes.all_old_rows(before.notes, note => note.credit.author_id == user_id)
    and after.notes.all_new_values(before.notes, note => note.credit.author_id, id => id == user_id)
}

fn are_new_notes_truthful(before: State, after: State, now: Moment) -> Bool {
  after.notes.all_changes(before.notes, (_, old_note, new_note) => {
    (none, some(note)) = (old_note, new_note) else return true
    note.written_at == now
      and before.seats.get(note.credit.author_id)?.team_id == note.credit.author_team
      and before.seats.get(note.credit.recipient_id)?.team_id == note.credit.recipient_team
  })
}

fn have_only_words_changed(before: State, after: State) -> Bool {
  after.notes.all_changes(before.notes, (_, old_note, new_note) => {
    (some(was), some(note)) = (old_note, new_note) else return true
    note.credit == was.credit and note.written_at == was.written_at and note.month == was.month
  })
}

fn are_other_months_untouched(before: State, after: State, now: Moment) -> Bool {
  after.notes.all_changes(before.notes, (_, old_note, new_note) => match (old_note, new_note) {
    (none, some(note)) | (some(note), none) => note.month == before.calendar.month_at(now)
    else => true
  })
}
