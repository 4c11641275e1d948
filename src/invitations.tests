// Sending an invitation again.
import tasks
import test_tabs { css }
import server/scenarios { anonymous, checkpoint, move_clock, wait }
import ./account
import ./helpers/accounts { id_of, invited, mailed_code, signed_in }
import ./helpers/office { Office, hire }
import ./main { play }
import ./people
import ./reset
import ./roles { Role }

with scenarios

fn roster(office: Office) -> List<Text> {
  office.admin.send(Server.people.list())
    .map(it => "{it.name}, {it.role.name}, {it.team?.name else "none"}")
}

test "filling in the form again only sends a new link" with test_tabs {
  play(() => {
    office = Office()
    _ = office.admin.send(
      Server.people.invite("Cy Okafor", "cy@example.com", :manager, office.sales)
    )
    tab = office.admin.open_tab("/people")
    tab.click("Invite someone")
    tab.type("Their name", "Cy")
    tab.type("Their email", "cy@example.com")
    tab.type("Their team", "Design")
    since = checkpoint()
    tab.click("Invite")
    expect tab.count(css("dialog")) == 0
    expect tab.has_text(css(".toast"), "Their name, role and team were left as they were.")

    anonymous().send(Server.reset.set_password(mailed_code("cy", since), "a-password"))
    expect roster(office) == ["Admin, admin, none", "Cy Okafor, manager, Sales"]
    expect signed_in("cy").send(Server.account.me()).is_manager
  })
}

type Placement = undecided | design | sales

fn Placement.team_id(self, office: Office) -> Text? {
  match self {
    :undecided => none
    :design => office.design
    :sales => office.sales
  }
}

test "no second invitation changes anyone, whoever sends it and whatever it says" (
  first: (Role, Placement),
  second: (Role, Placement),
  is_from_admin: Bool,
  is_in_capitals: Bool,
) {
  set_time_limit(2m)
  play(() => {
    office = Office()
    (sender, _) = invited("Mo", if is_from_admin { :admin } else { :manager })
    _ = office.admin.send(
      Server.people.invite("Cy Okafor", "cy@example.com", first.0, first.1.team_id(office))
    )
    before = office.admin.send(Server.people.list())

    email = if is_in_capitals { "CY@Example.com" } else { "cy@example.com" }
    reply = sender.post_call(Server.people.invite("Cy", email, second.0, second.1.team_id(office)))
    expect office.admin.send(Server.people.list()) == before
    expect reply.status() == if is_from_admin or first.0 is :colleague { 200 } else { 403 }
  })
}

test "a manager resends a colleague's expired invitation from the menu" with test_tabs {
  play(() => {
    office = Office()
    ((manager, _), _) = (invited("Mo", :manager), hire("Ann", office.sales))
    _ = office.admin.send(Server.people.invite("Cy", "cy@example.com", :manager))
    _ = office.admin.send(Server.people.invite("Di", "di@example.com", :colleague, office.design))
    wait(10s)
    move_clock(24h * 8)

    tab = manager.open_tab("/people")
    for name in ["ann", "cy"] {
      tab.click("Change {name}@example.com")
      expect tab.is_visible("Rename") and not tab.is_visible("Resend invitation")
      tab.press("escape")
    }

    since = checkpoint()
    tab.click("Change di@example.com")
    tab.click("Resend invitation")
    expect tab.has_text(css(".toast"), "Their name, role and team were left as they were.")
    anonymous().send(Server.reset.set_password(mailed_code("di", since), "a-password"))
    expect signed_in("di").send(Server.account.me()).name == "Di"
    expect roster(office).has("Di, colleague, Design")
  })
}

type Stage = waiting | accepted | disabled | enabled_again | withdrawn

test "resending is offered just where it works, and a refusal sends no mail" {
  set_time_limit(2m)
  (sender_role, role) = (each(Role.manager, Role.admin), Role.all[each(0..3)])
  stage = Stage.all[each(0..5)]
  play(() => {
    office = Office()
    (admin, (sender, _), start) = (office.admin, invited("Mo", sender_role), checkpoint())
    _ = admin.send(Server.people.invite("Cy", "cy@example.com", role, office.sales))
    (id, first_code) = (id_of(admin, "cy"), mailed_code("cy", start))
    match stage {
      :waiting => {}
      :accepted => anonymous().send(Server.reset.set_password(first_code, "a-password"))
      :disabled => admin.send(Server.people.set_disabled(id, true))
      :enabled_again => for to in [true, false] { admin.send(Server.people.set_disabled(id, to)) }
      :withdrawn => admin.send(Server.people.withdraw(id))
    }

    works = stage is :waiting | :enabled_again and (sender_role is :admin or role is :colleague)
    (before, since) = (sender.send(Server.people.list()), checkpoint())
    expect before.any(person => person.may_resend) == works
    expect (sender.post_call(Server.people.resend(id)).status() == 200) == works
    wait(30s)
    expect since.outgoing_calls("MAIL").size == if works { 1 } else { 0 }
    expect sender.send(Server.people.list()) == before
    if works {
      expect anonymous().send(Server.reset.set_password(first_code, "a-password")) fails e
        and e.code == "bad-link"
      anonymous().send(Server.reset.set_password(mailed_code("cy", since), "a-password"))
    }
  })
}

test "if two invitations to one address are sent at once, the first one stands" {
  play(() => {
    office = Office()
    racing = [
      Server.people.invite("Cy Okafor", "cy@example.com", :manager, office.sales),
      Server.people.invite("Cy", "cy@example.com", :colleague, office.design),
    ]
    replies = simulate(only: [], () => tasks.map_index(2, i => office.admin.post_call(racing[i])))
    expect replies.map(reply => reply.body).sorted() == [`"added"`, `"resent"`]
    expect roster(office)[1]
      == if replies[0].contains("added") {
        "Cy Okafor, manager, Sales"
      } else {
        "Cy, colleague, Design"
      }
  })
}
