// Who may see and do what. State's tables are private, so queries and mutations get their rows from
// these functions, and don't test the caller themselves.
part of state

// A caller who may read about the office. Only this module can make one, so a query can't skip the
// check.
pub check Viewer { pub readonly id: Text }

pub fn as_manager(manager: Staff) -> Viewer { Viewer { id: manager.id } }

// ## Teams

pub fn State.open_teams(self, _viewer: Viewer) -> List<(Text, Team)> {
  @teams.all().to_list().filter(((_, team)) => not team.is_closed)
}
