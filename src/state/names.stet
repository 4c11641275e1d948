// The rules about people's names.
part of state

fn keep_name_rules(before: State, after: State, edit tx: saved_state.Tx) {
  kept_by_manager = tx.keeps_rule(
    "after someone joins, only a manager sets their name",
    is_by_manager(tx) or is_only_own_name_added(before, after, tx.user_id),
  )
  proved require kept_by_manager

  kept_none_erased = tx.keeps_rule("a name is never erased", is_no_name_erased(before, after))
  proved require kept_none_erased
}

fn is_only_own_name_added(before: State, after: State, user_id: Str) -> Bool {
  after.names.all_changes(before.names, (id, was, _) => id == user_id and was is none)
}

fn is_no_name_erased(before: State, after: State) -> Bool {
  after.names.all_changes(before.names, (_, _, name) => name is not none)
}
