import tasks
import test_tabs { css }
import server/scenarios { anonymous, checkpoint }
import ./helpers/accounts { id_of, invited, mailed_code, signed_in }
import ./helpers/office { Office, hire }
import ./main { play }
import ./notes
import ./reset

test "an admin invites someone as a manager, demotes them, and disables them"
    with scenarios, test_tabs {
  play(() => {
    (tab, since) = (signed_in("admin").open_tab("/account"), checkpoint())
    tab.click("Your menu")
    tab.click("People and invitations")
    tab.click("Invite someone")
    tab.type("Their name", "ann")
    tab.type("Their email", "ann@example.com")
    tab.type("Their role", "Manager")
    tab.click("Invite")
    expect tab.count(css(".toast")) == 0
    anonymous().send(Server.reset.set_password(mailed_code("ann", since), "a-password"))

    ann = signed_in("ann")
    expect ann.send(Server.people.list()).size == 2
    tab.click("Change ann@example.com")
    tab.click("Make colleague")
    expect ann.send(Server.people.list()) fails e and e.kind is :forbidden
    tab.click("Change ann@example.com")
    tab.click("Disable")
    tab.click("Disable them")
    expect ann.send(Server.people.list()) fails e and e.kind is :signed_out
  })
}

test "a manager can't give a role, or change their equals or an admin" with scenarios {
  play(() => {
    ((ann, _), _) = (invited("ann", :manager), invited("bo", :manager))
    inviting = Server.people.invite("cy", "cy@example.com", :manager)
    expect ann.send(inviting) fails e and e.kind is :forbidden
    renaming = Server.people.rename(id_of(ann, "admin"), Edit.of("Admin", "Nobody"))
    expect ann.send(renaming) fails e and e.kind is :forbidden
    for person in ann.send(Server.people.list()) {
      expect ann.send(Server.people.set_disabled(person.id, true)) fails e and e.kind is :forbidden
    }
  })
}

test "an admin can disable another, even the first, but not themselves" with scenarios {
  play(() => {
    ((ann, ann_id), first) = (invited("ann", :admin), signed_in("admin"))
    ann.send(Server.people.set_disabled(id_of(ann, "admin"), true))
    expect first.send(Server.people.list()) fails e and e.kind is :signed_out
    expect ann.send(Server.people.set_disabled(ann_id, true)) fails e and e.kind is :forbidden
  })
}

test "if two admins remove each other at the same time, one is left" with scenarios {
  play(() => {
    ((ann, ann_id), first) = (invited("ann", :admin), signed_in("admin"))
    racing = [
      (copy ann, Server.people.set_disabled(id_of(ann, "admin"), true)),
      (first, Server.people.set_role(ann_id, :colleague)),
    ]
    replies = simulate(only: [], () => tasks.map_index(2, i => racing[i].0.post_call(racing[i].1)))
    expect replies.count(reply => reply.status() == 200) == 1
  })
}

test "a manager corrects a name and moves someone, which they can't do themselves"
    with scenarios, test_tabs {
  play(() => {
    office = Office()
    ann = hire("Ann", office.sales)
    expect ann.client.send(Server.people.rename(ann.id, Edit.of("Ann", "Bo"))) fails e
      and e.kind is :forbidden
    tab = office.admin.open_tab("/people")
    tab.click("Change ann@example.com")
    tab.click("Rename")
    tab.type("Their name", "Anne")
    tab.click("Save")
    tab.click("Change ann@example.com")
    tab.click("Move to")
    tab.click("Design")
    expect tab.texts(css("tbody b")) == ["Admin", "Anne"]
    expect tab.texts(css("tbody .team-badge")) == ["Design"]
  })
}

test "a note outlives the withdrawal of its recipient's invitation" with scenarios {
  play(() => {
    office = Office()
    ann = hire("Ann", office.sales)
    _ = office.admin.send(Server.people.invite("Bo", "bo@example.com", :colleague, office.design))
    bo_id = id_of(office.admin, "bo")
    _ = ann.client.send(Server.notes.write(bo_id, "Thanks"))
    office.admin.send(Server.people.withdraw(bo_id))
    expect ann.wall()[0].recipient.name == "Bo"
    expect ann.client.send(Server.notes.write(bo_id, "Thanks")) fails e and e.kind is :invalid
  })
}

test "inviting someone again doesn't put a disabled account on a team" with scenarios {
  play(() => {
    office = Office()
    inviting = Server.people.invite("Bo", "bo@example.com", :colleague, office.design)
    _ = office.admin.send(inviting)
    office.admin.send(Server.people.set_disabled(id_of(office.admin, "bo"), true))
    _ = office.admin.post_call(inviting)
    expect office.admin.send(Server.people.list()).all(it => not it.is_disabled or it.team is none)
  })
}

test "a manager can't rename or demote an invited admin by inviting them again" with scenarios {
  play(() => {
    ((ann, _), admin) = (invited("ann", :manager), signed_in("admin"))
    _ = admin.send(Server.people.invite("Bo", "bo@example.com", :admin))
    before = admin.send(Server.people.list())
    expect ann.send(Server.people.invite("Nobody", "bo@example.com", :colleague)) fails e
      and e.kind is :forbidden
    expect admin.send(Server.people.list()) == before
  })
}

test "someone who is enabled again waits for a team" with scenarios {
  play(() => {
    office = Office()
    ann = hire("Ann", office.sales)
    for is_disabled in [true, false] {
      office.admin.send(Server.people.set_disabled(ann.id, is_disabled))
    }

    expect signed_in("ann").send(Server.teams.list()) fails e and e.code == "no_team"
  })
}
