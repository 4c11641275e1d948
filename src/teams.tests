import tasks
import test_tabs { BrowserTab, css }
import server/scenarios { becomes_true }
import ./helpers/accounts { id_of, joined, signed_in }
import ./helpers/office { Office, add_team, hire }
import ./main { play }
import ./people

with scenarios

test "a manager adds teams, but not two with the same name" with test_tabs {
  play(() => {
    tab = signed_in("admin").open_tab("/teams")
    for name in ["Sales", "design", " SALES "] {
      tab.click("New team")
      tab.type("Team name", name)
      tab.click("Add team")
    }

    expect tab.is_visible("There's already a team called Sales.")
    tab.click("Cancel")
    expect tab.texts(css(".team h2")) == ["design", "Sales"]
  })
}

fn members_of(tab: BrowserTab, list: Str) -> List<Text> {
  tab.texts(css("ul[aria-label='{list}'] b"))
}

test "a manager drags a newcomer onto a team, and the wall opens for them" with test_tabs {
  play(() => {
    office = Office()
    _ = hire("Bo", office.sales)
    newcomer = joined("ann").open_tab("/")
    expect newcomer.is_visible("You're nearly in") and newcomer.is_visible("Your menu")

    board = office.admin.open_tab("/teams")
    expect members_of(board, "Not on a team") == ["Admin", "ann"]
    expect board.texts(css(".nav-count")) == ["1 waiting"]
    board.drag(css("b", text: "ann"), css("b", text: "Bo"))
    expect members_of(board, "Sales") == ["ann", "Bo"] and board.count(css(".nav-count")) == 0
    expect board.texts(css(".heading small")) == ["0 people", "2 people", "0 people"]
    expect becomes_true(15s, () => newcomer.is_visible("The wall"))
  })
}

test "a manager renames one team, and closes an empty one" with test_tabs {
  play(() => {
    office = Office()
    _ = hire("Bo", office.sales)
    tab = office.admin.open_tab("/teams")
    tab.click("Edit Sales")
    expect not tab.is_visible("Close team")
    tab.type("Team name", "design")
    tab.click("Save")
    expect tab.is_visible("There's already a team called Design.")
    tab.type("Team name", "Accounts")
    tab.click("green")
    tab.click("Save")
    expect tab.texts(css(".team.green h2")) == ["Accounts"]

    tab.click("Edit Design")
    tab.click("Close team")
    tab.click("Close it")
    expect tab.texts(css(".team h2")) == ["Accounts", "Support"]
    expect members_of(tab, "Accounts") == ["Bo"]
  })
}

test "a colleague can't add, change or close a team, or move anyone" {
  play(() => {
    office = Office()
    ann = hire("Ann", office.sales)
    design = ann.client.send(Server.teams.list())[0]
    details = TeamDetails { name: design.name, color: design.color }
    expect add_team(ann.client, "Legal") fails e and e.kind is :forbidden
    expect ann.client.send(Server.teams.change(design.id, Edit.of(details, details))) fails e
      and e.kind is :forbidden
    expect ann.client.send(Server.teams.close(Seen.of(design))) fails e and e.kind is :forbidden
    expect ann.client.send(Server.teams.move(ann.id, office.sales, design.id)) fails e
      and e.kind is :forbidden
  })
}

test "someone who joins sees the office only while they're on a team" {
  play(() => {
    (office, ann) = (Office(), joined("ann"))
    ann_id = id_of(office.admin, "ann")
    expect ann.send(Server.teams.list()) fails e and e.code == "no_team"
    office.admin.send(Server.teams.move(ann_id, none, office.sales))
    expect ann.send(Server.teams.list()).size == 3
    office.admin.send(Server.teams.move(ann_id, office.sales, none))
    expect ann.send(Server.teams.list()) fails e and e.code == "no_team"
  })
}

test "a move from a screen that's out of date is refused" {
  play(() => {
    office = Office()
    ann = hire("Ann", office.sales)
    office.admin.send(Server.teams.move(ann.id, office.sales, office.design))
    expect office.admin.send(Server.teams.move(ann.id, office.sales, office.support)) fails e
      and e.message.starts_with("Someone else has just moved them.")
  })
}

test "someone who is disabled leaves their team, and can't be put on one" {
  play(() => {
    office = Office()
    ann = hire("Ann", office.design)
    closing = Server.teams.close(Seen.of(office.admin.send(Server.teams.list())[0]))
    expect office.admin.send(closing) fails e
      and e.message == "Move everyone out of Design before you close it."
    office.admin.send(Server.people.set_disabled(ann.id, true))
    office.admin.send(closing)
    expect office.admin.send(Server.teams.move(ann.id, none, office.sales)) fails e
      and e.message == "That account has been disabled."
  })
}

test "if a team is closed just as someone is moved onto it, only one of the two happens" {
  play(() => {
    office = Office()
    ann = hire("Ann", office.sales)
    racing = [
      Server.teams.close(Seen.of(office.admin.send(Server.teams.list())[0])),
      Server.teams.move(ann.id, office.sales, office.design),
    ]
    simulate(only: [], () => {
      replies = tasks.map_index(2, i => office.admin.post_call(racing[i]))
      expect replies.count(reply => reply.status() == 200) == 1
    })
  })
}
