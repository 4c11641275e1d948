import test_tabs { css }
import server/scenarios { TestClient }
import ./account { joined, signed_in }
import ./main { play }

with scenarios

pub fn add_team(manager: TestClient, name: Str, color: Color = :teal) -> Text {
  manager.send(Server.teams.add(TeamDetails { name, color }))
}

test "a manager adds teams, but not two with the same name" with test_tabs {
  play(() => {
    tab = signed_in("admin").open_tab("/teams")
    for name in ["Sales", "design", " SALES "] {
      tab.click("New team")
      tab.type("Team name", name)
      tab.click("Add team")
    }

    expect tab.is_visible("There's already a team called Sales.")
    tab.click("Cancel")
    expect tab.texts(css(".team h2")) == ["design", "Sales"]
  })
}

test "a colleague can't add a team" {
  play(() => {
    expect add_team(joined("ann"), "Sales") fails e and e.kind is :forbidden
  })
}
