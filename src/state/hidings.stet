// Taking a note off the wall and putting it back, and the rules for that.
part of state

// ## Rules

fn keep_hiding_rules(before: State, after: State, edit tx: saved_state.Tx) {
  kept_by_another = tx.keeps_rule(
    "only a manager who didn't write a note hides or restores it",
    are_hidings_by_another_manager(before, after, tx),
  )
  proved require kept_by_another

  kept_truthful = tx.keeps_rule(
    "a hiding says who and when, and stays so",
    are_hidings_truthful(before, after, tx.user_id, tx.now),
  )
  proved require kept_truthful

  kept_untouched = tx.keeps_rule(
    "a hidden note isn't reworded or deleted",
    are_hidden_notes_untouched(before, after),
  )
  proved require kept_untouched

  kept_unreported =
    tx.keeps_rule("a hidden note has no open report", are_hidden_notes_unreported(before, after))
  proved require kept_unreported
}

fn are_hidings_by_another_manager(before: State, after: State, tx: saved_state.Tx) -> Bool {
  after.hidings.all_changes(before.hidings, (id, _, _) => {
    is_by_manager(tx) and before.notes.get(id) is some(note) and note.credit.author_id != tx.user_id
  })
}

fn are_hidings_truthful(before: State, after: State, user_id: Str, now: Moment) -> Bool {
  after.hidings.all_changes(before.hidings, (_, was, new_hiding) => {
    hiding = new_hiding else return true
    was is none and hiding.manager_id == user_id and hiding.hidden_at == now
  })
}

fn are_hidden_notes_untouched(before: State, after: State) -> Bool {
  after.notes.all_changes(before.notes, (id, was, _) => was is none or not before.hidings.has(id))
}

fn are_hidden_notes_unreported(before: State, after: State) -> Bool {
  State { reports, hidings, .. } = after
  reports.all_new_values(before.reports, it => it.note_id, id => not hidings.has(id))
    and hidings.all_changes(before.hidings, (id, _, _) => {
      not hidings.has(id) or reports.count_by(it => it.note, id) == 0
    })
}

// ## Changes

pub fn State.hide_note(edit self, edit tx: saved_state.Tx, id: Str, reason: Reason) {
  close_reports_on(edit @reports, id, tx.user_id)
  @hidings.insert(id, Hiding { id: tx.new_id(), manager_id: tx.user_id, hidden_at: tx.now, reason })
  @update_left_out(id, tx.now)
}

pub fn State.restore_note(edit self, id: Str, now: Moment) {
  @hidings.remove(id)
  @update_left_out(id, now)
}
