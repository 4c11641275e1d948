// The dialogs that people type in.
import test_tabs { BrowserTab, css }
import server/scenarios
import ./helpers/accounts { invited }
import ./helpers/office { Cast, Office, hire }
import ./main { play }
import ./teams

with scenarios, test_tabs

fn click_outside(tab: BrowserTab) {
  tab.point_at(css("dialog"), -20.0, -20.0)
  tab.pointer_down()
  tab.pointer_up()
}

test "a stray click doesn't throw away a note" {
  play(() => {
    office = Office()
    (ann, bo) = (hire("Ann", office.sales), hire("Bo", office.design))
    tab = ann.client.open_tab("/colleagues/{bo.id}")
    tab.click("Thank Bo")
    tab.type("What did they do?", "The slides")
    click_outside(tab)
    expect tab.count(css("dialog textarea")) == 1
  })
}

test "every dialog asks before it discards typing, and only if there is some" {
  set_time_limit(2m)
  (address, clicks, field): (Str, List<Str>, Str) = each(
    ("/overlooked", ["Thank Bo"], "What did they do?"),
    ("/", ["Options for Cy's note to Bo", "Report"], "Reason"),
    ("/", ["Options for Cy's note to Bo", "Hide"], "Reason"),
    ("/people", ["Invite someone"], "Their email"),
    ("/people", ["Change bo@example.com", "Rename"], "Their name"),
    ("/teams", ["New team"], "Team name"),
    ("/teams", ["Edit Sales"], "Team name"),
  )
  play(() => {
    office = Office()
    hire("Cy", office.support).thank(hire("Bo", office.design))
    tab = invited("Ann", :manager, office.sales).0.open_tab(address)
    for target in clicks { tab.click(target) }
    tab.press("escape")
    expect tab.count(css("dialog")) == 0

    for target in clicks { tab.click(target) }
    tab.type(field, "Typed")
    click_outside(tab)
    tab.click("Keep editing")
    for _ in 0..4 { tab.press("escape") }  // Every second one declines the question.
    expect tab.value(field) == "Typed"
    tab.press("escape")
    tab.click("Discard")
    expect tab.count(css("dialog")) == 0
  })
}

test "Cancel closes every dialog without asking, and forgets what was typed" {
  set_time_limit(2m)
  (address, clicks, heading, field, at_first): (Str, List<Str>, Str, Str, Str) = each(
    ("/overlooked", ["Thank Bo"], "Say thanks to Bo", "What did they do?", ""),
    ("/", ["Options for Cy's note to Bo", "Report"], "Report this note", "Reason", ""),
    ("/", ["Options for Cy's note to Bo", "Hide"], "Hide this note", "Reason", ""),
    ("/people", ["Invite someone"], "Invite a colleague", "Their name", ""),
    ("/people", ["Change bo@example.com", "Rename"], "Correct a name", "Their name", "Bo"),
    ("/teams", ["New team"], "Add a team", "Team name", ""),
    ("/teams", ["Edit Sales"], "Edit a team", "Team name", "Sales"),
  )
  play(() => {
    Cast { office, bo, cy, mo, .. } = Cast()
    cy.thank(bo)
    office.admin.send(Server.teams.move(mo.id, none, office.sales))
    tab = mo.client.open_tab(address)
    for target in clicks { tab.click(target) }
    expect tab.texts(css("dialog h2")) == [Text(heading)]
    tab.type(field, "Typed")
    tab.click("Cancel")
    expect tab.count(css("dialog")) == 0

    for target in clicks { tab.click(target) }
    expect tab.value(field) == at_first
  })
}
