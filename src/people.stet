// What managers and admins do to other people's accounts. Each can change those of a lower rank,
// and admins can also demote or disable each other. Nobody can change their own, so an admin is
// always left.
//
// Nothing here sets a password or an address, since whoever can do that can sign in as anyone, and
// read what's private to them. People choose their own passwords, by a link that's mailed to them.
import calls { Edit }
import fields
import extra/text_order
import server/backend { After, Staff, Tx }
import server/members
import server/password_reset
import ./account
import ./account_mail
import ./blanks
import ./roles
import ./roles { Role }
import ./rows { UserName }
import ./state { database, State, as_manager }
import ./teams { TeamTag }

// If the role went to whoever joined first, a stranger could take over a new server. If no admin
// can sign in, a new ADMIN_EMAIL adds another, who can then disable the old ones.
pub fn add_first_admin() {
  members.add_admin_from_env_with(
    "ADMIN_EMAIL",
    "ADMIN_PASSWORD",
    database,
    Role.admin.rank(),
    (draft, admin) => { draft.state.names.insert(admin.id, "Admin") },
  )
}

pub data Person {
  key id: Text,
  name: UserName,
  email: Text,
  role: Role,
  team: TeamTag?,
  is_invited: Bool,
  is_disabled: Bool,
  may_rename: Bool,
  may_change: Bool,
  may_resend: Bool,
}

pub Person is fields.Fields

export query list(staff: Staff) -> List<Person> { everyone(staff) }

fn everyone(staff: Staff) -> List<Person> {
  viewer = as_manager(staff)
  var listed = database.members().list().items.map(member => Person {
    id: member.id,
    name: account.name_of(database.state(), member.id),
    email: member.name,
    role: roles.with_rank(member.role),
    team: teams.team_of(database.state(), viewer, member.id),
    is_invited: member.invited,
    is_disabled: member.disabled,
    may_rename: member.role <= staff.role,
    may_change: may_change(staff, member),
    may_resend: may_change(staff, member) and member.invited and not member.disabled,
  })

  text_order.sort_by(edit listed, person => person.name)
  listed
}

fn may_change(staff: Staff, member: members.Member) -> Bool {
  member.role < staff.role
    or (member.role == staff.role and staff.role >= Role.admin.rank() and member.id != staff.id)
}

// How many people can see nothing until a manager places them.
export query waiting_count(staff: Staff) -> Int {
  everyone(staff).count(it => it.role is :colleague and it.team is none and not it.is_disabled)
}

pub type Invited = added | resent

// Adds a member, and mails them a link. Until they've used it, inviting them again only sends a new
// one.
//
// Checking the mail settings needs a port, which a transaction can't use. So this returns `After`,
// and Invitation's `save` is the transaction.
export mutation invite(
  _: Staff,
  name: UserName,
  email: Text,
  role: Role,
  team_id: Text? = none,
) -> After<Invitation, Invited> {
  account_mail.check_can_send()
  After(Invitation { name, email, role, team_id })
}

data Invitation { name: UserName, email: Text, role: Role, team_id: Text? }

Invitation is backend.Change {
  fn save(self, staff: Staff, edit db: State, edit tx: Tx) -> Invited {
    // Whoever the office already knows keeps their name, team and role.
    claim every id: Text {
      if (old db).names.row(id) is some(name) {
        db.names.row(id) == name and db.saved_seat(id) == (old db).saved_seat(id)
      }
    }

    claim before members.set_role(_, id, _, _, _) { (old db).names.row(id) is none }

    blanks.check_user_name(@name, "name")
    member = password_reset.invite(edit tx, @email, members.as_staff(staff), database)
    if db.names.has(member.id) { return :resent }

    if @role is not :colleague { roles.check_at_least(staff.role, :admin) }
    members.set_role(edit tx, member.id, @role.rank(), members.as_staff(staff), database)
    db.names.put(member.id, @name)
    if @team_id is some(team_id) { db.seat(member.id, team_id, tx.now) }
    :added
  }
}

// This goes by id, so that a screen that's out of date can't bring back a withdrawn invitation.
export mutation resend(_: Staff, id: Text) -> After<Resending, ()> {
  account_mail.check_can_send()
  After(Resending { id })
}

data Resending { id: Text }

Resending is backend.Change {
  fn save(self, staff: Staff, edit db: State, edit tx: Tx) {
    claim identical(db, old db)
    claim members.set_role never called

    member = tx.members.get(@id) else fail calls.not_found("There's no such person.")
    if member.disabled { fail calls.invalid("That account has been disabled.") }
    if not member.invited { fail calls.invalid("They've already joined.") }
    _ = password_reset.invite(edit tx, member.name, members.as_staff(staff), database)
  }
}

// Removes someone who hasn't accepted, which ends their link and frees their address. Their name
// stays, since they may have been thanked already.
export mutation withdraw(staff: Staff, edit db: State, edit tx: Tx, id: Text) {
  claim if succeeds { db.saved_seat(id) is none }

  members.withdraw_invitation(edit tx, id, members.as_staff(staff), database)
  db.unseat(id)
}

// Colleagues can't rename themselves, so none can pass as another once they've been let in.
export mutation rename(
  staff: Staff,
  edit db: State,
  edit tx: Tx,
  id: Text,
  name: Edit<UserName>,
) -> UserName {
  claim if succeeds {
    (old tx).members.get(id) is some(renamed) and renamed.role <= staff.role
  }

  member = tx.members.get(id) else fail calls.not_found("There's no such person.")
  if member.role > staff.role { fail calls.forbidden("Only an admin can rename an admin.") }
  new_name = name.over(account.name_of(db, id))
  blanks.check_user_name(new_name, "name")
  db.names.put(id, new_name)
  new_name
}

export mutation set_role(staff: Staff, edit _db: State, edit tx: Tx, id: Text, role: Role) {
  claim if succeeds { staff.role >= Role.admin.rank() }

  roles.check_at_least(staff.role, :admin)
  members.set_role(edit tx, id, role.rank(), members.as_staff(staff), database)
}

// For someone who has left. They're signed out and taken off their team, and their notes stay.
export mutation set_disabled(
  staff: Staff,
  edit db: State,
  edit tx: Tx,
  id: Text,
  is_disabled: Bool,
) {
  claim if succeeds {
    db.saved_seat(id) == if is_disabled { none } else { (old db).saved_seat(id) }
  }

  if is_disabled {
    members.disable(edit tx, id, members.as_staff(staff), database)
    db.unseat(id)
  } else {
    members.enable(edit tx, id, members.as_staff(staff), database)
  }
}
