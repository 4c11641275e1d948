// What the server saves, and the rules that every change has to follow. access.stet says who may
// see and do what.
part access

import server/backend { Staff }
import server/members
import server/saved_state
import server/store
import ./roles { Role }
import ./rows { Team, UserName }

pub type State {
  // By user id. Show these to others, and not email addresses.
  pub names: store.Table<Text, UserName> = store.Table(),
  teams: store.Table<Text, Team> = store.Table(),
}

pub State is store.Tables

pub const database = saved_state.Database<State>.new()

// Users sign in with an email address that they've shown is theirs. Their session is in a cookie.
pub const store_options: saved_state.Options = saved_state.Options {
  members: members.Options {
    token_transport: :cookie,
    names: :confirmed_emails,
    // So that an admin who leaves can be removed by another. Any admin can then demote or disable
    // the rest, so say that in your README.
    top_role: Role.admin.rank(),
  },
}

pub State is saved_state.Stored {
  keeps_members = true
  keeps_jobs = true
  staff_role = Role.manager.rank()  // The lowest rank for an export that takes `Staff`.

  // This runs after every change, and nothing is saved if a rule is broken. Each `proved require`
  // has `stet prove` show that no mutation can break that rule.
  fn rules(before: State, after: State, edit tx: saved_state.Tx) {
    State { names, teams } = after
    is_manager = tx.role >= Role.manager.rank()

    only_own_name = names.all_changes(before.names, (member_id, _, _) => member_id == tx.user_id)
    tx.guard_rule("only a manager sets someone else's name", only_own_name or is_manager)

    by_manager = teams.all_changes(before.teams, (_, _, _) => is_manager)
    kept_by_manager = tx.keeps_rule("only a manager changes the teams", by_manager)
    proved require kept_by_manager

    none_erased = teams.all_changes(before.teams, (_, _, team) => team is not none)
    kept_none_erased = tx.keeps_rule("a team is never erased", none_erased)
    proved require kept_none_erased
  }
}

// ## Changing rows

pub fn State.add_team(edit self, id: Str, take team: Team) { @teams.insert(id, team) }
