// The test for the rule against saving a text that has nothing to see, in any table.
part of state

fn is_nothing_made_blank(before: State, after: State) -> Bool {
  State { names, teams, notes, reports, hidings, .. } = after
  notes.all_new_values(before.notes, note => note.text, text => blanks.is_visible(text))
    and names.all_new_values(before.names, name => name, name => blanks.is_visible(name))
    and teams.all_new_values(before.teams, team => team.name, name => blanks.is_visible(name))
    and reports.all_new_values(before.reports, it => it.reason, text => blanks.is_visible(text))
    and hidings.all_new_values(before.hidings, it => it.reason, text => blanks.is_visible(text))
}
