// A person as a list shows them, with a team.
import ./account
import ./rows { Credit }
import ./state { State, Viewer }
import ./teams { TeamTag }

// On a note, `team` is the one that they were on when it was written.
pub data Party { id: Text, name: Text, team: TeamTag }

pub fn party(db: State, viewer: Viewer, id: Str, team_id: Str) -> Party {
  Party { id, name: account.name_of(db, id), team: teams.tag_of(db, viewer, team_id) }
}

pub fn author_of(db: State, viewer: Viewer, credit: Credit) -> Party {
  party(db, viewer, credit.author_id, credit.author_team)
}

pub fn recipient_of(db: State, viewer: Viewer, credit: Credit) -> Party {
  party(db, viewer, credit.recipient_id, credit.recipient_team)
}
