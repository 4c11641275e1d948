// The managers' list of accounts. For anyone else the query is refused, and they get the error
// page.
import avatar { Avatar }
import icons { Icon }
import extra/data_table
import widgets/dialog
import widgets/menus
import ../../src/account
import ../../src/people { Person }
import ../../src/roles { Role }
import ../../src/teams { TeamTag }
import ./layout { Shell }
import ./people_forms { InviteDialog, RenameDialog, announce_new_link, role_title }
import ./tags { TeamBadge }

view PeopleScreen() at "/people" in Shell {
  live everyone = await Server.people.list()
  live open_teams = await Server.teams.list()
  live me = await Server.account.me()
  var is_inviting = false

  <title>"People"</title>
  <main class="flow">
    <header>
      <hgroup>
        <h1>"People"</h1>
        <p>
          "Invite colleagues, or send them this site's address and place them once they've joined."
        </p>
      </hgroup>
      <button class="primary" on.click={@is_inviting = true}>
        <Icon name={icons.user_plus}/>"Invite someone"
      </button>
    </header>
    <PeopleTable everyone={@everyone} open_teams={@open_teams} is_admin={@me.is_admin}/>
    if @is_inviting {
      <InviteDialog
        open_teams={@open_teams}
        is_admin={@me.is_admin}
        on.close={@is_inviting = false}
      />
    }
  </main>
}

view PeopleTable(everyone: List<Person>, open_teams: List<TeamTag>, is_admin: Bool) {
  live columns = [
    data_table.column("name", "Name"),
    data_table.column("email", "Email"),
    data_table.column("team.name", "Team"),
    data_table.column("role", "Role", filter: true),
    data_table.actions_column("Change"),
  ]
  live table = data_table.table(everyone, person => person.id, @columns)

  <data_table.DataTable table={@table} label="People">
    view cell(person, field) {
      match field {
        "name" => <span class="named">
          <Avatar name={person.name}/><b>{person.name}</b>
          if person.is_invited { <span class="badge">"Invited"</span> }
        </span>
        "email" => "{person.email}"
        "team.name" => <Whereabouts person={person}/>
        "role" => "{role_title(person.role)}"
        else => <PersonMenu person={person} open_teams={open_teams} is_admin={is_admin}/>
      }
    }
  </data_table.DataTable>
}

view Whereabouts(person: Person) {
  if person.team is some(team) {
    <TeamBadge team={team}/>
  } else if person.is_disabled {
    <span class="badge">"Disabled"</span>
  } else {
    <span class="badge warning">"Not on a team"</span>
  }
}

view PersonMenu(person: Person, open_teams: List<TeamTag>, is_admin: Bool) {
  var is_renaming = false

  action disable() {
    skip if running

    detail = "They'll be signed out and taken off their team. Their notes stay."
    if await dialog.confirm(
      "Disable {person.name}?",
      detail,
      "Disable them",
      is_destructive: true,
    ) {
      await Server.people.set_disabled(person.id, true)
    }
  }

  action resend() {
    skip if running

    await Server.people.resend(person.id)
    announce_new_link()
  }

  <menus.Menu class="ghost icon small" aria-label="Change {person.email}">
    view label() { <Icon name={icons.ellipsis}/> }
    if not person.is_disabled and not open_teams.is_empty() {
      <menus.Submenu>
        view label() { "Move to" }
        for team in open_teams {
          <menus.RadioItem
            checked={person.team == team}
            on.click={await Server.teams.move(person.id, person.team?.id, team.id)}
          >
            {team.name}
          </menus.RadioItem>
        }
      </menus.Submenu>
    }
    if person.may_rename {
      <menus.MenuItem on.click={@is_renaming = true}>"Rename"</menus.MenuItem>
    }
    if person.may_resend {
      <menus.MenuItem on.click={resend()}>"Resend invitation"</menus.MenuItem>
    }
    if person.may_change {
      <AccountItems person={person} is_admin={is_admin} on.disable={disable()}/>
    }
  </menus.Menu>
  if @is_renaming {
    <RenameDialog person={person} on.close={@is_renaming = false}/>
  }
}

view AccountItems(person: Person, is_admin: Bool, on.disable) {
  for role in Role.all.filter(it => is_admin and it != person.role) key role {
    <menus.MenuItem on.click={Server.people.set_role(person.id, role)}>
      "Make {role.name}"
    </menus.MenuItem>
  }
  if person.is_invited {
    <menus.MenuItem on.click={Server.people.withdraw(person.id)}>
      "Withdraw invitation"
    </menus.MenuItem>
  }
  if person.is_disabled {
    <menus.MenuItem on.click={Server.people.set_disabled(person.id, false)}>
      "Enable"
    </menus.MenuItem>
  } else {
    <menus.MenuItem on.click={on.disable()}>"Disable"</menus.MenuItem>
  }
}
