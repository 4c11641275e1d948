// How a team is shown wherever it's named.
import ../../src/teams { TeamTag }

pub view TeamBadge(team: TeamTag) {
  <span class="team-badge {team.color.name}">{team.name}</span>
}
