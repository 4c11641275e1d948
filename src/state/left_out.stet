// The notes that a month's ranking and diagram treat as deleted.
//
// Until a month is finished, these are just its hidden notes. From then on they're fixed, so a note
// that's hidden later isn't left out, and one that's restored later still is. The wall goes by
// `hidings` alone.
//
// A repeat isn't left out. It's among its month's notes, and scoring.stet passes over it.
part of state

// ## Rules

fn keep_left_out_rules(before: State, after: State, edit tx: saved_state.Tx) {
  kept_in_step = tx.keeps_rule(
    "an unfinished month leaves out just its hidden notes",
    is_left_out_in_step_with_hidings(before, after, tx.now),
  )
  proved require kept_in_step

  kept_final = tx.keeps_rule(
    "a finished month keeps the notes that it counted",
    are_finished_months_untouched(before, after, tx.now),
  )
  proved require kept_final
}

fn is_left_out_in_step_with_hidings(before: State, after: State, now: Moment) -> Bool {
  State { hidings, left_out, .. } = after
  hidings.all_changes(before.hidings, (id, _, _) => {
    before.is_in_finished_month(id, now) or left_out.has(id) == hidings.has(id)
  })
    and left_out.all_changes(before.left_out, (id, _, _) => {
      left_out.has(id) == hidings.has(id) and hidings.has(id) != before.hidings.has(id)
    })
}

fn are_finished_months_untouched(before: State, after: State, now: Moment) -> Bool {
  after.left_out.all_changes(
    before.left_out,
    (id, _, _) => not before.is_in_finished_month(id, now),
  )
}

// ## Changes

// This follows each hiding and each restoring.
fn State.update_left_out(edit self, note_id: Str, now: Moment) {
  if @is_in_finished_month(note_id, now) { return }
  if @hidings.has(note_id) { @left_out.put(note_id, ()) } else { @left_out.remove(note_id) }
}

// ## Queries

fn State.is_in_finished_month(self, note_id: Str, now: Moment) -> Bool {
  @notes.get(note_id) is some(note) and @calendar.stage_of(note.month, now) is :finished
}

pub fn State.left_out_count(self, _viewer: Viewer, month: YearMonth) -> Int {
  spec wanted = @left_out_of(month)
  claim result == wanted.size()

  spec var unvisited = wanted
  var count = 0
  for row in @notes.all_with_key(it => it.month, month.first_day()) {
    invariant count + unvisited.size() == wanted.size()
    invariant every id: Text {
      unvisited.has(id) == (wanted.has(id) and _rest.rows_left().has(id))
    }

    if @left_out.has(row.key()) { count += 1 }
    spec unvisited = unvisited.without(row.key())
  }

  count
}
