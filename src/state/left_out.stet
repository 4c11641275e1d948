// The notes that a month's figures leave out.
part of state

// ## Rules

fn keep_left_out_rules(before: State, after: State, edit tx: saved_state.Tx) {
  kept_in_step = tx.keeps_rule(
    "an unfinished month leaves out just its hidden notes",
    is_left_out_in_step_with_hidings(before, after, tx.now),
  )
  proved require kept_in_step

  kept_final = tx.keeps_rule(
    "a finished month keeps the notes that it counted",
    are_finished_months_untouched(before, after, tx.now),
  )
  proved require kept_final
}

fn is_left_out_in_step_with_hidings(before: State, after: State, now: Moment) -> Bool {
  State { hidings, left_out, .. } = after
  hidings.all_changes(before.hidings, (id, _, _) => {
    before.is_final(id, now) or left_out.has(id) == hidings.has(id)
  })
    and left_out.all_changes(before.left_out, (id, _, _) => {
      left_out.has(id) == hidings.has(id) and hidings.has(id) != before.hidings.has(id)
    })
}

fn are_finished_months_untouched(before: State, after: State, now: Moment) -> Bool {
  after.left_out.all_changes(before.left_out, (id, _, _) => not before.is_final(id, now))
}

// ## Queries

// Whether a note's month is finished.
fn State.is_final(self, note_id: Str, now: Moment) -> Bool {
  @notes.get(note_id) is some(note) and note.month < @calendar.month_at(now)
}

pub fn State.left_out_count(self, _viewer: Viewer, month: YearMonth) -> Int {
  spec wanted = @left_out_of(month)
  claim result == wanted.size()

  spec var uncounted = wanted
  var count = 0
  for row in @notes.all_with_key(it => it.month, month.first_day()) {
    invariant count + uncounted.size() == wanted.size()
    invariant every id: Text {
      uncounted.has(id) == (wanted.has(id) and _rest.rows_left().has(id))
    }

    if @left_out.has(row.key()) { count += 1 }
    spec uncounted = uncounted.without(row.key())
  }

  count
}
