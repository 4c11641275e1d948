// Who may see and do what. Every table but the names is private, so an export gets its rows from
// State's methods, and doesn't test the caller itself. Those whose answer depends on who is asking
// are here. Those that give every `Viewer` the same answer are with their subject, in state/.
part of state

// A caller who may read about the office. Only this module can make one, so a query can't skip the
// check.
pub check Viewer { pub readonly id: Text, is_manager: Bool }

// Anyone can make an account, so having one isn't enough.
pub fn State.viewer(self, user: User) -> Viewer {
  claim succeeds == (user.role >= Role.manager.rank() or @seats.get(user.id) is not none)

  if user.role < Role.manager.rank() and not @seats.has(user.id) {
    fail calls.forbidden("A manager needs to put you on a team first.").with_code("no_team")
  }

  Viewer { id: user.id, is_manager: user.role >= Role.manager.rank() }
}

pub fn as_manager(manager: Staff) -> Viewer { Viewer { id: manager.id, is_manager: true } }

fn is_by_manager(tx: saved_state.Tx) -> Bool { tx.role >= Role.manager.rank() }

// ## Notes
// Every viewer may read every note that isn't hidden, but only its author may change it.

// `hidden_for` is the manager's reason, if the note is hidden.
pub data FoundNote { id: Text, note: Note, hidden_for: Reason?, is_left_out: Bool }

// Gives the newest first. The only hidden notes that anyone can ask for here are their own.
pub fn State.page_of_notes(
  self,
  viewer: Viewer,
  before: Str,
  size: Int,
  with_own_hidden: Bool,
  is_wanted: fn(Note) -> Bool,
) -> store.Page<FoundNote> {
  claim every it in result.items {
    @saved_note(it.id) == it.note
      and it.hidden_for == @saved_hiding(it.id)?.reason
      and it.is_left_out == @is_left_out(it.id)
      and (it.hidden_for is none or (with_own_hidden and it.note.credit.author_id == viewer.id))
  }

  @notes.all().reversed().page<FoundNote>(before, size, (id, note) => {
    hidden_for = @hidings.get(id)?.reason
    if hidden_for is not none and not (with_own_hidden and viewer.wrote(note)) { return none }
    if not is_wanted(note) { return none }
    FoundNote { id, note, hidden_for, is_left_out: @left_out.has(id) }
  })
}

// `text` is none if the note is hidden from the viewer.
pub data Excerpt { written_at: Moment, text: NoteText?, is_hidden: Bool }

// A note that's hidden after its month ends still counts, so everyone may learn that it's there.
// Its words are only for its author and the managers.
pub fn State.excerpt(self, viewer: Viewer, id: Str) -> Excerpt {
  note = @notes.get(id) else panic("only a saved note counts")
  is_hidden = @hidings.has(id)
  may_read = not is_hidden or viewer.wrote(note) or viewer.is_manager
  Excerpt { written_at: note.written_at, text: if may_read { note.text } else { none }, is_hidden }
}

pub fn State.may_thank(self, viewer: Viewer, person_id: Str) -> Bool {
  _ = @credit_for(viewer.id, person_id) catch _ { return false }
  true
}

pub fn Viewer.wrote(self, note: Note) -> Bool { note.credit.author_id == @id }

// It takes a Viewer so that an outsider can't tell which notes exist.
pub fn State.own_note(self, _viewer: Viewer, tx: saved_state.Tx, id: Str) -> Note {
  note = @notes.get(id) else fail calls.not_found("That note has been deleted.")
  if note.credit.author_id != tx.user_id {
    fail calls.forbidden("Only the person who wrote a note can change it.")
  }

  if @hidings.has(id) {
    fail calls.invalid("A manager has hidden this note, so it can't be changed.")
  }

  note
}

fn State.note_on_wall(self, id: Str) -> Note {
  if not @hidings.has(id) and @notes.get(id) is some(note) { return note }
  fail calls.not_found("That note is no longer on the wall.")
}

// ## Reports and hidden notes
// Only managers see these, and a manager neither sees nor decides anything about their own notes.

pub fn Viewer.may_hide(self, note: Note) -> Bool { @is_manager and not @wrote(note) }

pub fn State.note_to_report(self, _viewer: Viewer, tx: saved_state.Tx, id: Str) -> Note {
  note = @note_on_wall(id)
  if note.credit.author_id == tx.user_id { fail calls.forbidden("You can't report your own note.") }
  note
}

pub fn State.report_count(self, manager: Staff) -> Int {
  @reports.size() - @reports.count_by(it => it.author, manager.id)
}

// `text_today` is its note's words now, or none if that has been deleted.
pub data FoundReport { id: Text, report: Report, text_today: NoteText? }

// Gives the oldest first.
pub fn State.page_of_reports(
  self,
  manager: Staff,
  after: Str,
  size: Int,
) -> store.Page<FoundReport> {
  @reports.all().page<FoundReport>(after, size, (id, report) => {
    if report.credit.author_id == manager.id { return none }
    FoundReport { id, report, text_today: @notes.get(report.note_id)?.text }
  })
}

// The note's author gets the same answer as if there were no such report.
pub fn State.check_may_dismiss(self, _manager: Staff, tx: saved_state.Tx, id: Str) {
  if @reports.get(id) is not some(report) or report.credit.author_id == tx.user_id {
    fail calls.not_found("That report isn't open.")
  }
}

pub fn State.note_to_hide(self, _manager: Staff, tx: saved_state.Tx, id: Str) -> Note {
  note = @note_on_wall(id)
  if note.credit.author_id == tx.user_id {
    fail calls.forbidden("Only another manager can hide a note that you wrote.")
  }

  note
}

pub fn State.hiding_to_undo(self, _manager: Staff, tx: saved_state.Tx, note_id: Str) -> Hiding {
  (some(hiding), some(note)) = (@hidings.get(note_id), @notes.get(note_id))
    else fail calls.not_found("That note isn't hidden.")
  if note.credit.author_id == tx.user_id {
    fail calls.forbidden("Only another manager can restore a note that you wrote.")
  }

  hiding
}

pub data FoundHiding { note_id: Text, note: Note, hiding: Hiding }

// Gives the latest hidden first.
pub fn State.page_of_hidings(
  self,
  manager: Staff,
  before: Str,
  size: Int,
) -> store.Page<FoundHiding> {
  @hidings.all_by(it => it.order).reversed().page<FoundHiding>(before, size, (note_id, hiding) => {
    note = @notes.get(note_id) else panic("a hidden note can't be deleted")
    if note.credit.author_id == manager.id { return none }
    FoundHiding { note_id, note, hiding }
  })
}
