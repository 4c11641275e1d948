// What the server saves, and the rules that every change has to follow. access.stet says who may
// see and do what.
part access

import calls
import server/backend { Staff, User }
import server/members
import server/saved_state
import server/store
import ./calendar { Calendar }
import ./roles { Role }
import ./rows { Color, Seat, SeatIndexes, Team, TeamName, UserName }

pub type State {
  pub calendar: Calendar = Calendar {},

  // By user id. Show these to others, and not email addresses.
  pub names: store.Table<Text, UserName> = store.Table(),
  teams: store.Table<Text, Team> = store.Table(),

  // By user id. Someone who is waiting for a team, or has left, has no seat.
  seats: store.Table<Text, Seat, store.InMemory, SeatIndexes> = store.Table(),
}

pub State is store.Tables

pub const database = saved_state.Database<State>.new()

// Users sign in with an email address that they've shown is theirs. Their session is in a cookie.
pub const store_options: saved_state.Options = saved_state.Options {
  members: members.Options {
    token_transport: :cookie,
    names: :confirmed_emails,
    // So that an admin who leaves can be removed by another. Any admin can then demote or disable
    // the rest, so say that in your README.
    top_role: Role.admin.rank(),
  },
}

pub State is saved_state.Stored {
  keeps_members = true
  keeps_jobs = true
  staff_role = Role.manager.rank()  // The lowest rank for an export that takes `Staff`.

  // This runs after every change, and nothing is saved if a rule is broken. Each `proved require`
  // has `stet prove` show that no mutation can break that rule.
  fn rules(before: State, after: State, edit tx: saved_state.Tx) {
    State { calendar: _, names, teams, seats } = after
    is_manager = tx.role >= Role.manager.rank()

    only_own_name = names.all_changes(before.names, (member_id, _, _) => member_id == tx.user_id)
    tx.guard_rule("only a manager sets someone else's name", only_own_name or is_manager)

    by_manager = teams.all_changes(before.teams, (_, _, _) => is_manager)
      and seats.all_changes(before.seats, (_, _, _) => is_manager)
    kept_by_manager =
      tx.keeps_rule("only a manager changes the teams or who is on them", by_manager)
    proved require kept_by_manager

    same_calendar = after.calendar == before.calendar
    kept_calendar = tx.keeps_rule("only a manager sets the time zone", same_calendar or is_manager)
    proved require kept_calendar

    none_erased = teams.all_changes(before.teams, (_, _, team) => team is not none)
    kept_none_erased = tx.keeps_rule("a team is never erased", none_erased)
    proved require kept_none_erased
  }

  // These are true of all the rows, so a release also tests them on the ones that it starts with.
  fn invariants(before: State, after: State, edit checks: saved_state.Checks) {
    State { teams, seats, .. } = after
    on_open_teams = seats.all_new_values(
      before.seats,
      seat => seat.team_id,
      id => after.is_open(id),
    ) and teams.all_changes(before.teams, (id, _, _) => after.is_open(id) or after.is_empty(id))
    kept_on_open_teams = checks.keeps_rule("nobody is on a closed team", on_open_teams)
    proved require kept_on_open_teams
  }
}

fn State.is_open(self, team_id: Str) -> Bool { @teams.get(team_id)?.is_closed == false }
fn State.is_empty(self, team_id: Str) -> Bool { @seats.count_by(it => it.team, team_id) == 0 }

fn State.open_team(self, id: Str) -> Team {
  team = @teams.get(id) else fail calls.not_found("There's no such team.")
  if team.is_closed { fail calls.invalid("{team.name} has been closed.") }
  team
}

// ## Changing rows

pub fn State.add_team(edit self, id: Str, take team: Team) { @teams.insert(id, team) }

pub fn State.relabel_team(edit self, id: Str, name: TeamName, color: Color) {
  @teams.put(id, Team { ..@open_team(id), name, color })
}

pub fn State.close_team(edit self, id: Str) {
  team = @open_team(id)
  if not @is_empty(id) {
    fail calls.invalid("Move everyone out of {team.name} before you close it.")
  }

  @teams.put(id, Team { ..team, is_closed: true })
}

pub fn State.seat(edit self, person_id: Str, team_id: Str, now: Moment) {
  _ = @open_team(team_id)
  @seats.put(person_id, Seat { team_id, since: @seats.get(person_id)?.since else now })
}

pub fn State.unseat(edit self, person_id: Str) { @seats.remove(person_id) }
