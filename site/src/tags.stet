// The small marks for a team and for a place in the ranking.
import ../../src/teams { TeamTag }

pub view TeamBadge(team: TeamTag) {
  <span class="team-badge {team.color.name}">{team.name}</span>
}

pub view PlaceMark(place: Int) {
  <span class="place" class.gold={place == 1} class.silver={place == 2} class.bronze={place == 3}>
    "{place}"
  </span>
}
