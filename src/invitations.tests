// Sending an invitation again.
import test_tabs { css }
import server/scenarios { anonymous, checkpoint }
import ./account { mailed_code, signed_in }
import ./main { play }
import ./office { Office }
import ./people { invited }
import ./roles { Role }
import ./reset

with scenarios

fn roster(office: Office) -> List<Text> {
  office.admin.send(Server.people.list())
    .map(it => "{it.name}, {it.role.name}, {it.team?.name else "none"}")
}

test "filling in the form again only sends a new link" with test_tabs {
  play(() => {
    office = Office()
    _ = office.admin.send(
      Server.people.invite("Cy Okafor", "cy@example.com", :manager, office.sales)
    )
    tab = office.admin.open_tab("/people")
    tab.click("Invite someone")
    tab.type("Their name", "Cy")
    tab.type("Their email", "cy@example.com")
    tab.type("Their team", "Design")
    since = checkpoint()
    tab.click("Invite")
    expect tab.count(css("dialog")) == 0
    expect tab.has_text(css(".toast"), "Their name, role and team were left as they were.")

    anonymous().send(Server.reset.set_password(mailed_code("cy", since), "a-password"))
    expect roster(office) == ["Admin, admin, none", "Cy Okafor, manager, Sales"]
    expect signed_in("cy").send(Server.account.me()).is_manager
  })
}

type Placement = undecided | design | sales

fn Placement.team_id(self, office: Office) -> Text? {
  match self {
    :undecided => none
    :design => office.design
    :sales => office.sales
  }
}

test "no second invitation changes anyone, whoever sends it and whatever it says" (
  first: (Role, Placement),
  second: (Role, Placement),
  is_from_admin: Bool,
  is_in_capitals: Bool,
) {
  set_time_limit(2m)
  play(() => {
    office = Office()
    (sender, _) = invited("Mo", if is_from_admin { :admin } else { :manager })
    _ = office.admin.send(
      Server.people.invite("Cy Okafor", "cy@example.com", first.0, first.1.team_id(office))
    )
    before = office.admin.send(Server.people.list())

    email = if is_in_capitals { "CY@Example.com" } else { "cy@example.com" }
    reply = sender.post_call(Server.people.invite("Cy", email, second.0, second.1.team_id(office)))
    expect office.admin.send(Server.people.list()) == before
    expect reply.status() == if is_from_admin or first.0 is :colleague { 200 } else { 403 }
  })
}
