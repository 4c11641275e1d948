// The tests behind the rules about reports and hidden notes. Each compares the State before a
// change with the one after it.
part of state

fn are_hidings_truthful(before: State, after: State, user_id: Str, now: Moment) -> Bool {
  after.hidings.all_changes(before.hidings, (_, was, new_hiding) => {
    hiding = new_hiding else return true
    was is none and hiding.manager_id == user_id and hiding.hidden_at == now
  })
}
