// The saved notes: their rules, the changes to them, and the limit on how many someone writes.
part of state

const max_recent_notes = 50

// ## Rules

fn keep_note_rules(before: State, after: State, edit tx: saved_state.Tx) {
  kept_nobody_self = tx.keeps_rule("nobody thanks themselves", are_notes_to_others(before, after))
  proved require kept_nobody_self

  kept_own_notes = tx.keeps_rule(
    "only its author writes, edits or deletes a note",
    are_own_notes(before, after, tx.user_id),
  )
  proved require kept_own_notes

  kept_truthful = tx.keeps_rule(
    "a new note has the time and both people's teams",
    are_new_notes_truthful(before, after, tx.now),
  )
  proved require kept_truthful

  kept_only_words =
    tx.keeps_rule("only a note's words can change", have_only_words_changed(before, after))
  proved require kept_only_words

  kept_this_month = tx.keeps_rule(
    "only this month gains or loses a note",
    are_other_months_untouched(before, after, tx.now),
  )
  proved require kept_this_month

  kept_within_limit = tx.keeps_rule(
    "no new note takes its author over the limit",
    are_authors_within_limit(before, after, tx.now),
  )
  proved require kept_within_limit
}

fn are_notes_to_others(before: State, after: State) -> Bool {
  after.notes.all_new_values(
    before.notes,
    note => note.credit,
    credit => credit.author_id != credit.recipient_id,
  )
}

fn are_own_notes(before: State, after: State, user_id: Str) -> Bool {
  after.notes.all_old_rows(before.notes, note => note.credit.author_id == user_id)
    and after.notes.all_new_values(before.notes, note => note.credit.author_id, id => id == user_id)
}

fn are_new_notes_truthful(before: State, after: State, now: Moment) -> Bool {
  after.notes.all_changes(before.notes, (_, old_note, new_note) => {
    (none, some(note)) = (old_note, new_note) else return true
    note.written_at == now
      and before.seats.get(note.credit.author_id)?.team_id == note.credit.author_team
      and before.seats.get(note.credit.recipient_id)?.team_id == note.credit.recipient_team
  })
}

fn have_only_words_changed(before: State, after: State) -> Bool {
  after.notes.all_changes(before.notes, (_, old_note, new_note) => {
    (some(was), some(note)) = (old_note, new_note) else return true
    note.credit == was.credit and note.written_at == was.written_at and note.month == was.month
  })
}

fn are_other_months_untouched(before: State, after: State, now: Moment) -> Bool {
  after.notes.all_changes(before.notes, (_, old_note, new_note) => match (old_note, new_note) {
    (none, some(note)) | (some(note), none) => note.month == before.calendar.month_at(now)
    else => true
  })
}

fn are_authors_within_limit(before: State, after: State, now: saved_state.ChangeTime) -> Bool {
  after.notes.all_new_values(
    before.notes,
    note => note.credit.author_id,
    id => after.recent_note_count(id, now) <= max_recent_notes,
  )
}

// ## Changes

// The rules would all hold if every note were refused, so this claims exactly when one is accepted.
fn State.credit_for(self, author_id: Str, recipient_id: Str) -> Credit {
  claim succeeds
    == (author_id != recipient_id and @seats.has(author_id) and @seats.has(recipient_id))

  author =
    @seats.get(author_id) else fail calls.forbidden("You need to be on a team to thank someone.")
  if recipient_id == author_id {
    fail calls.invalid("You can't thank yourself.", field: "recipient_id")
  }

  recipient = @seats.get(recipient_id) else fail calls.invalid(
    "They aren't on a team, so they can't be thanked.",
    field: "recipient_id",
  )
  Credit { author_id, author_team: author.team_id, recipient_id, recipient_team: recipient.team_id }
}

pub fn State.write_note(edit self, edit tx: saved_state.Tx, recipient_id: Str, text: NoteText) {
  credit = @credit_for(tx.user_id, recipient_id)
  if @recent_note_count(tx.user_id, tx.now) >= max_recent_notes {
    fail calls.invalid(
      "You've written {max_recent_notes} notes in the last 24 hours. Try again later."
    )
  }

  note = Note { credit, written_at: tx.now, month: @calendar.month_at(tx.now), text }
  id = tx.new_id()

  // For the rule about the limit: the author's recent notes gain just this one.
  spec recent = @written_lately(tx.user_id, tx.now).with_entry(id, note)
  @notes.insert(id, note)
  prove @written_lately(tx.user_id, tx.now) == recent
  prove @written_lately(tx.user_id, tx.now).size() <= max_recent_notes
}

pub fn State.reword_note(edit self, id: Str, text: NoteText) {
  if @notes.get(id) is some(note) { @notes.put(id, Note { ..note, text, is_edited: true }) }
}

pub fn State.remove_note(edit self, id: Str) { @notes.remove(id) }

// ## Queries

// Counts someone's notes from the last 24 hours. One that's dated in the future isn't among them,
// or else a clock that once ran fast could silence its author until that date.
fn State.recent_note_count(self, author_id: Str, now: saved_state.ChangeTime) -> Int {
  spec recent = @written_lately(author_id, now)
  claim result == recent.size()

  spec var unvisited = recent
  var count = 0
  for row in @notes.all_with_key(it => it.author, author_id) {
    invariant count + unvisited.size() == recent.size()
    invariant every id: Text {
      unvisited.has(id) == (recent.has(id) and _rest.rows_left().has(id))
    }

    if now - 24h < row.value().written_at <= now { count += 1 }
    spec unvisited = unvisited.without(row.key())
  }

  count
}

fn State.notes_to(
  self,
  _viewer: Viewer,
  person_id: Str,
) -> store.Iter<Text, Note, store.InMemory, store.ByIndex<Text>> {
  from self
  claim not result.has_started

  @notes.all_with_key(it => it.recipient, person_id)
}

pub fn State.last_thanked(self, viewer: Viewer, person_id: Str) -> Moment? {
  claim @is_last_thanks(person_id, result)

  spec indexed = @notes.rows_with(it => it.recipient, person_id)
  for row in @notes_to(viewer, person_id).reversed() {
    if @hidings.has(row.key()) { continue }
    prove @is_note_to(row.key(), person_id) and @notes.row(row.key()) == row.value()
    prove every other: Text {
      if indexed.has(other) and not @hidings.has(other) { other <= row.key() }
    }

    return row.value().written_at
  }

  none
}
