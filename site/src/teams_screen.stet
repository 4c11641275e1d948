// Where a manager sets up the teams, and sorts people into them by dragging.
import avatar { Avatar }
import icons { Icon }
import extra/sortable
import ../../src/people { Person }
import ../../src/teams { TeamTag }
import ../../src/time_zone
import ./layout { Shell }
import ./team_forms { NewTeamDialog, TeamEditor }
import ./time_zone_form { TimeZoneForm }

view TeamsScreen() at "/teams" in Shell {
  live open_teams = await Server.teams.list()
  live everyone = await Server.people.list()
  live zones = await Server.time_zone.choice()
  var is_adding = false

  <title>"Teams"</title>
  <main class="flow">
    <header>
      <hgroup>
        <h1>"Teams"</h1>
        <p>"Drag someone to move them. Their earlier notes stay with the team they were on."</p>
      </hgroup>
      <a class="button" href="/people"><Icon name={icons.user_plus}/>"People"</a>
      <button class="primary" on.click={@is_adding = true}>
        <Icon name={icons.plus}/>"New team"
      </button>
    </header>
    if @open_teams.is_empty() {
      <p class="empty">
        "Add your first team. Nobody can give or get thanks until they're on one."
      </p>
    } else {
      <Board
        open_teams={@open_teams}
        everyone={@everyone.filter(person => not person.is_disabled)}
      />
    }
    <TimeZoneForm zones={@zones}/>
    if @is_adding {
      <NewTeamDialog taken={@open_teams.map(team => team.color)} on.close={@is_adding = false}/>
    }
  </main>
}

// The board has a list for each team, and a last one for the people who have none.
view Board(open_teams: List<TeamTag>, everyone: List<Person>) {
  live placed = everyone.map(
    person => (
      person,
      if Server.teams.move.pending_for(person.id) is some(saving) {
        saving.to
      } else {
        person.team?.id
      },
    )
  )
  live lists = List.filled_by(open_teams.size + 1, list => {
    @placed
      .filter(((_, team_id)) => team_id == open_teams.get(list)?.id)
      .map(((person, _)) => person)
  })

  live board =
    sortable.board(@lists, person => person.id, person => person.name, on.move: save(value))

  fn save(move: sortable.Move<Text>) {
    (from, to) = (open_teams.get(move.from.list)?.id, open_teams.get(move.to.list)?.id)
    if from != to { Server.teams.move(move.id, from, to) }
  }

  <div class="unplaced">
    <h2>"Not on a team"</h2>
    <p class="muted">
      "Anyone can make an account, so check a newcomer's address before you place them."
    </p>
    <sortable.Column board={@board} index={open_teams.size} label="Not on a team">
      view row(person) {
        <Avatar name={person.name}/>
        <span class="who"><b>{person.name}</b><small>{person.email}</small></span>
      }
    </sortable.Column>
  </div>
  <div class="teams">
    for list, team in open_teams {
      <div class="team {team.color.name}">
        <TeamHeading team={team} size={@lists.get(list)?.size else 0}/>
        <sortable.Column board={@board} index={list} label={team.name}>
          view row(person) {
            <Avatar name={person.name}/> <span class="who"><b>{person.name}</b></span>
          }
        </sortable.Column>
      </div>
    }
  </div>
}

view TeamHeading(team: TeamTag, size: Int) {
  var is_editing = false

  <div class="heading">
    <h2>{team.name}</h2>
    <small>{size.with_noun("person", "people")}</small>
    <button class="ghost icon small" aria-label="Edit {team.name}" on.click={@is_editing = true}>
      <Icon name={icons.pencil}/>
    </button>
  </div>
  if @is_editing {
    <TeamEditor team={team} is_empty={size == 0} on.close={@is_editing = false}/>
  }
}
