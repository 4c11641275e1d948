// The dialogs in which a manager invites someone, or corrects their name.
import editing { Draft }
import widgets/toasts
import ../../src/people { Person }
import ../../src/roles { Role }
import ../../src/teams { TeamTag }
import ./form_dialog { FormDialog }
import ./layout { Field }

pub table role_title(role: Role) -> Str {
  :colleague => "Colleague"
  :manager   => "Manager"
  :admin     => "Admin"
}

pub fn announce_new_link() {
  toasts.show(
    "Their invitation has been sent again, with a new link. Their name, role and team were left as they were.",
    duration: 8s,
  )
}

pub view InviteDialog(open_teams: List<TeamTag>, is_admin: Bool, on.close) {
  <FormDialog
    heading="Invite a colleague"
    label="Invitation"
    on.submit={
      if await Server.people.invite(form) == :resent { announce_new_link() }
      await on.close()
    }
    on.close={on.close()}
  >
    <Field label="Their name" name="name" required autocomplete="off"/>
    <Field label="Their email" name="email" type="email" required autocomplete="off"/>
    <label>
      "Their team"
      <select name="team_id">
        <option value="">"Decide later"</option>
        for team in open_teams { <option value={team.id}>{team.name}</option> }
      </select>
    </label>
    <label>
      "Their role"
      <select name="role">
        for role in Role.all.filter(it => is_admin or it is :colleague) key role {
          <option value={role}>{role_title(role)}</option>
        }
      </select>
    </label>
    if is_admin {
      <p class="muted">"An admin can demote or disable any other admin, including you."</p>
    }
    view submit_label() { "Invite" }
  </FormDialog>
}

pub view RenameDialog(person: Person, on.close) {
  var draft = Draft.of(person.name)

  <FormDialog
    heading="Correct a name"
    edits={edit @draft}
    key={person.id}
    on.submit={
      await Server.people.rename(person.id, form)
      await on.close()
    }
    on.close={on.close()}
  >
    <Field label="Their name" value={edit @draft} required autofocus/>
    view submit_label() { "Save" }
  </FormDialog>
}
