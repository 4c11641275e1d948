// The small marks for a person, a team and a place in the ranking.
import avatar { Avatar }
import ../../src/parties { Party }
import ../../src/teams { TeamTag }

pub view PersonLink(person: Party) {
  <a class="person named" href="/colleagues/{person.id}">
    <Avatar name={person.name}/><b>{person.name}</b>
  </a>
}

pub view TeamBadge(team: TeamTag) {
  <span class="team-badge {team.color.name}">{team.name}</span>
}

pub view PlaceMark(place: Int) {
  <span class="place" class.gold={place == 1} class.silver={place == 2} class.bronze={place == 3}>
    "{place}"
  </span>
}
