// The office's teams, which a manager sets up and sorts people into.
import calls { Edit, Seen }
import extra/text_order
import server/backend { Staff, Tx, User }
import ./blanks
import ./lookalikes
import ./rows { Color, Team, TeamName }
import ./state { State, Viewer, as_manager }

pub data TeamDetails { name: TeamName, color: Color }
pub data TeamTag { key id: Text, name: TeamName, color: Color }

pub fn tag_of(db: State, viewer: Viewer, id: Str) -> TeamTag {
  team = db.team(viewer, id)
  TeamTag { id, name: team.name, color: team.color }
}

// The team that someone is on today.
pub fn team_of(db: State, viewer: Viewer, person_id: Str) -> TeamTag? {
  tag_of(db, viewer, try db.team_id_of(viewer, person_id))
}

export query list(user: User, db: State) -> List<TeamTag> {
  viewer = db.viewer(user)
  var tags = db.open_teams(viewer).map(((id, _)) => tag_of(db, viewer, id))
  text_order.sort_by(edit tags, tag => tag.name)
  tags
}

export mutation add(manager: Staff, edit db: State, edit tx: Tx, details: TeamDetails) -> Text {
  blanks.check_team_name(details.name, "details.name")
  id = tx.new_id()
  check_name_is_free(db, as_manager(manager), id, details.name)
  db.add_team(id, Team { name: details.name, color: details.color })
  id
}

export mutation change(
  manager: Staff,
  edit db: State,
  id: Text,
  details: Edit<TeamDetails>,
) -> TeamDetails {
  viewer = as_manager(manager)
  saved = db.team(viewer, id)
  changed = details.over(TeamDetails { name: saved.name, color: saved.color })
  if changed.name != saved.name { blanks.check_team_name(changed.name, "details.name") }
  check_name_is_free(db, viewer, id, changed.name)
  db.relabel_team(id, changed.name, changed.color)
  changed
}

export mutation close(manager: Staff, edit db: State, seen: Seen<TeamTag>) {
  seen.check_unchanged(tag_of(db, as_manager(manager), seen.value.id))
  db.close_team(seen.value.id)
}

// Either team may be none. `from` is where the manager saw the person, so that a screen that's out
// of date can't undo another manager's move.
export mutation move(
  manager: Staff,
  edit db: State,
  edit tx: Tx,
  id: Text,
  from: Text?,
  to: Text?,
) {
  // A seat is what opens the office to someone, and `State.rules` lets a manager give one to
  // anybody.
  claim if succeeds {
    (old tx).members.get(id) is some(moved) and not moved.disabled
  }

  claim if succeeds {
    (old db).saved_seat(id)?.team_id == from and db.saved_seat(id)?.team_id == to
  }

  claim if succeeds {
    every other: Text {
      other == id or db.saved_seat(other) == (old db).saved_seat(other)
    }
  }

  member = tx.members.get(id) else fail calls.not_found("There's no such person.")
  if member.disabled { fail calls.invalid("That account has been disabled.") }
  if db.team_id_of(as_manager(manager), id) != from {
    fail calls.invalid("Someone else has just moved them. Check where they are now.")
  }

  if to is some(team_id) { db.seat(id, team_id, tx.now) } else { db.unseat(id) }
}

fn check_name_is_free(db: State, viewer: Viewer, team_id: Str, name: Str) {
  claim if succeeds {
    every (id, team) in db.open_teams(viewer) {
      id == team_id or lookalikes.key_of(team.name) != lookalikes.key_of(name)
    }
  }

  claim if succeeds { db.is_name_free(team_id, name) }

  for (id, team) in db.open_teams(viewer) {
    if id != team_id and lookalikes.key_of(team.name) == lookalikes.key_of(name) {
      fail calls.invalid("There's already a team called {team.name}.", field: "name")
    }
  }
}
