// The teams and who is on them: their rules, the changes to them, and how they're looked up.
part of state

// ## Rules

fn keep_team_rules(before: State, after: State, edit tx: saved_state.Tx) {
  kept_by_manager = tx.keeps_rule(
    "only a manager changes the teams or who is on them",
    is_by_manager(tx) or are_teams_untouched(before, after),
  )
  proved require kept_by_manager

  kept_let_in = tx.keeps_rule(
    "the time when someone was first let in is kept",
    are_times_let_in_kept(before, after, tx.now),
  )
  proved require kept_let_in

  kept_none_erased = tx.keeps_rule("a team is never erased", is_no_team_erased(before, after))
  proved require kept_none_erased

  kept_own_names =
    tx.keeps_rule("no two open teams have the same name", have_teams_own_names(before, after))
  proved require kept_own_names
}

fn are_teams_untouched(before: State, after: State) -> Bool {
  after.teams.all_changes(before.teams, (_, _, _) => false)
    and after.seats.all_changes(before.seats, (_, _, _) => false)
}

fn are_times_let_in_kept(before: State, after: State, now: Moment) -> Bool {
  State { seats, away, .. } = after
  seats.all_changes(before.seats, (id, _, _) => {
    after.let_in_at(id) == (before.let_in_at(id) else now)
  }) and away.all_changes(before.away, (id, _, _) => after.let_in_at(id) == before.let_in_at(id))
}

fn is_no_team_erased(before: State, after: State) -> Bool {
  after.teams.all_changes(before.teams, (_, _, team) => team is not none)
}

fn have_teams_own_names(before: State, after: State) -> Bool {
  after.teams.all_changes(before.teams, (id, _, _) => not after.has_namesake(id))
}

// `State.invariants` keeps this one.
fn are_seats_on_open_teams(before: State, after: State) -> Bool {
  State { teams, seats, .. } = after
  seats.all_new_values(before.seats, seat => seat.team_id, id => after.is_open(id))
    and teams.all_changes(before.teams, (id, _, _) => after.is_open(id) or after.is_empty(id))
}

// ## Changes

pub fn State.add_team(edit self, id: Str, take team: Team) { @teams.insert(id, team) }

pub fn State.relabel_team(edit self, id: Str, name: TeamName, color: Color) {
  @teams.put(id, Team { ..@open_team(id), name, color })
}

pub fn State.close_team(edit self, id: Str) {
  team = @open_team(id)
  if not @is_empty(id) {
    fail calls.invalid("Move everyone out of {team.name} before you close it.")
  }

  @teams.put(id, Team { ..team, is_closed: true })
}

pub fn State.seat(edit self, person_id: Str, team_id: Str, now: Moment) {
  _ = @open_team(team_id)
  @seats.put(person_id, Seat { team_id, since: @let_in_at(person_id) else now })
  @away.remove(person_id)
}

pub fn State.unseat(edit self, person_id: Str) {
  seat = @seats.get(person_id) else return
  @away.put(person_id, seat.since)
  @seats.remove(person_id)
}

// ## Queries

pub fn State.open_teams(self, _viewer: Viewer) -> List<(Text, Team)> {
  @teams.all().to_list().filter(((_, team)) => not team.is_closed)
}

pub fn State.team(self, _viewer: Viewer, id: Str) -> Team {
  @teams.get(id) else fail calls.not_found("There's no such team.")
}

// Everyone who is on a team, by id.
pub fn State.all_seats(self, _viewer: Viewer) -> List<(Text, Seat)> { @seats.all().to_list() }

pub fn State.team_id_of(self, _viewer: Viewer, person_id: Str) -> Text? {
  @seats.get(person_id)?.team_id
}

fn State.open_team(self, id: Str) -> Team {
  team = @teams.get(id) else fail calls.not_found("There's no such team.")
  if team.is_closed { fail calls.invalid("{team.name} has been closed.") }
  team
}

fn State.is_open(self, team_id: Str) -> Bool { @teams.get(team_id)?.is_closed == false }
fn State.is_empty(self, team_id: Str) -> Bool { @seats.count_by(it => it.team, team_id) == 0 }

fn State.let_in_at(self, person_id: Str) -> Moment? {
  if @seats.get(person_id) is some(seat) { seat.since } else { @away.get(person_id) }
}

fn State.has_namesake(self, team_id: Str) -> Bool {
  claim result
    == (@teams.row(team_id) is some(own)
      and not own.is_closed
      and not @is_name_free(team_id, own.name))

  team = @teams.get(team_id) else return false
  if team.is_closed { return false }
  all_teams = @teams.all().to_list()
  prove every entry in all_teams { @teams.row(entry.0) == entry.1 }
  all_teams.any(((id, other)) => {
    id != team_id
      and not other.is_closed
      and lookalikes.key_of(other.name) == lookalikes.key_of(team.name)
  })
}
