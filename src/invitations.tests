// Sending an invitation again.
import test_tabs { css }
import server/scenarios { anonymous, checkpoint }
import ./account { mailed_code, signed_in }
import ./main { play }
import ./office { Office }
import ./people
import ./reset

with scenarios

fn roster(office: Office) -> List<Text> {
  office.admin.send(Server.people.list())
    .map(it => "{it.name}, {it.role.name}, {it.team?.name else "none"}")
}

test "filling in the form again only sends a new link" with test_tabs {
  play(() => {
    office = Office()
    office.admin.send(Server.people.invite("Cy Okafor", "cy@example.com", :manager, office.sales))
    tab = office.admin.open_tab("/people")
    tab.click("Invite someone")
    tab.type("Their name", "Cy")
    tab.type("Their email", "cy@example.com")
    tab.type("Their team", "Design")
    since = checkpoint()
    tab.click("Invite")
    expect tab.count(css("dialog")) == 0

    anonymous().send(Server.reset.set_password(mailed_code("cy", since), "a-password"))
    expect roster(office) == ["Admin, admin, none", "Cy Okafor, manager, Sales"]
    expect signed_in("cy").send(Server.account.me()).is_manager
  })
}
