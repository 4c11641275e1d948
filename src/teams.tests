import tasks
import test_tabs { css }
import server/scenarios
import ./account { joined, signed_in }
import ./main { play }
import ./office { Office, add_team, hire }
import ./people { id_of }

with scenarios

test "a manager adds teams, but not two with the same name" with test_tabs {
  play(() => {
    tab = signed_in("admin").open_tab("/teams")
    for name in ["Sales", "design", " SALES "] {
      tab.click("New team")
      tab.type("Team name", name)
      tab.click("Add team")
    }

    expect tab.is_visible("There's already a team called Sales.")
    tab.click("Cancel")
    expect tab.texts(css(".team h2")) == ["design", "Sales"]
  })
}

test "a colleague can't add, change or close a team, or move anyone" {
  play(() => {
    office = Office()
    ann = hire("Ann", office.sales)
    design = ann.client.send(Server.teams.list())[0]
    details = TeamDetails { name: design.name, color: design.color }
    expect add_team(ann.client, "Legal") fails e and e.kind is :forbidden
    expect ann.client.send(Server.teams.change(design.id, Edit.of(details, details))) fails e
      and e.kind is :forbidden
    expect ann.client.send(Server.teams.close(Seen.of(design))) fails e and e.kind is :forbidden
    expect ann.client.send(Server.teams.move(ann.id, office.sales, design.id)) fails e
      and e.kind is :forbidden
  })
}

test "someone who joins sees the office only while they're on a team" {
  play(() => {
    (office, ann) = (Office(), joined("ann"))
    ann_id = id_of(office.admin, "ann")
    expect ann.send(Server.teams.list()) fails e and e.code == "no_team"
    office.admin.send(Server.teams.move(ann_id, none, office.sales))
    expect ann.send(Server.teams.list()).size == 3
    office.admin.send(Server.teams.move(ann_id, office.sales, none))
    expect ann.send(Server.teams.list()) fails e and e.code == "no_team"
  })
}

test "a move from a screen that's out of date is refused" {
  play(() => {
    office = Office()
    ann = hire("Ann", office.sales)
    office.admin.send(Server.teams.move(ann.id, office.sales, office.design))
    expect office.admin.send(Server.teams.move(ann.id, office.sales, office.support)) fails e
      and e.message.starts_with("Someone else has just moved them.")
  })
}

test "someone who is disabled leaves their team, and can't be put on one" {
  play(() => {
    office = Office()
    ann = hire("Ann", office.design)
    closing = Server.teams.close(Seen.of(office.admin.send(Server.teams.list())[0]))
    expect office.admin.send(closing) fails e
      and e.message == "Move everyone out of Design before you close it."
    office.admin.send(Server.people.set_disabled(ann.id, true))
    office.admin.send(closing)
    expect office.admin.send(Server.teams.move(ann.id, none, office.sales)) fails e
      and e.message == "That account has been disabled."
  })
}

test "if a team is closed just as someone is moved onto it, only one of the two happens" {
  play(() => {
    office = Office()
    ann = hire("Ann", office.sales)
    racing = [
      Server.teams.close(Seen.of(office.admin.send(Server.teams.list())[0])),
      Server.teams.move(ann.id, office.sales, office.design),
    ]
    simulate(only: [], () => {
      replies = tasks.map_index(2, i => office.admin.post_call(racing[i]))
      expect replies.count(reply => reply.status() == 200) == 1
    })
  })
}
