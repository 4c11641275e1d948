// Where a manager sets up the teams.
import icons { Icon }
import ../../src/teams
import ./layout { Shell }
import ./team_forms { NewTeamDialog }

view TeamsScreen() at "/teams" in Shell {
  live open_teams = await Server.teams.list()
  var is_adding = false

  <title>"Teams"</title>
  <main class="flow">
    <header>
      <h1>"Teams"</h1>
      <button class="primary" on.click={@is_adding = true}>
        <Icon name={icons.plus}/>"New team"
      </button>
    </header>
    for team in @open_teams {
      <div class="team card {team.color.name}"><h2>{team.name}</h2></div>
    }
    if @is_adding {
      <NewTeamDialog taken={@open_teams.map(team => team.color)} on.close={@is_adding = false}/>
    }
  </main>
}
