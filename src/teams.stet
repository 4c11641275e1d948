// Setting up the office's teams, which only a manager does.
import calls
import unicode
import extra/text_order
import server/backend { Staff, Tx }
import ./rows { Color, Team, TeamName }
import ./state { State, Viewer, as_manager }

pub data TeamDetails { name: TeamName, color: Color }
pub data TeamTag { key id: Text, name: TeamName, color: Color }

export query list(manager: Staff, db: State) -> List<TeamTag> {
  var tags = db.open_teams(as_manager(manager))
    .map(((id, team)) => TeamTag { id, name: team.name, color: team.color })
  text_order.sort_by(edit tags, tag => tag.name)
  tags
}

export mutation add(manager: Staff, edit db: State, edit tx: Tx, details: TeamDetails) -> Text {
  id = tx.new_id()
  check_name_is_free(db, as_manager(manager), id, details.name)
  db.add_team(id, Team { name: details.name, color: details.color })
  id
}

fn check_name_is_free(db: State, viewer: Viewer, team_id: Str, name: Str) {
  for (id, team) in db.open_teams(viewer) {
    if id != team_id and unicode.name_key(team.name) == unicode.name_key(name) {
      fail calls.invalid("There's already a team called {team.name}.", field: "name")
    }
  }
}
