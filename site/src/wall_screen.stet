// The first screen, which everyone reads.
import ../../src/teams
import ./layout { Shell }

view WallScreen() at "/" in Shell {
  live open_teams = await Server.teams.list()

  <main class="flow"><h1>"The wall"</h1><p>{@open_teams.size.with_noun("team", "teams")}</p></main>
}
