import calls { Seen }
import test_tabs { BrowserTab, css }
import server/scenarios { wait }
import ./helpers/office { Cast, Office, add_team, hire }
import ./main { play }

with scenarios

// Each row starts with its team, and "-" stands for an empty cell.
fn grid_on(tab: BrowserTab) -> List<Text> {
  names = tab.texts(css("tbody th"))
  expect tab.texts(css("thead .name")) == names
  List.filled_by(names.size, at => {
    cells = tab.texts(css("tbody tr:nth-child({at + 1}) > *"))
    cells.map(cell => Text(if cell.is_empty() { "-" } else { cell })).join(" ")
  })
}

test "help is drawn from the thanked team, as wide as its notes, without repeats" with test_tabs {
  play(() => {
    office = Office()
    (ann, di) = (hire("Ann", office.sales), hire("Di", office.sales))
    (bo, cy) = (hire("Bo", office.design), hire("Cy", office.support))
    for author in [copy ann, copy ann, copy ann, copy di, copy cy] { author.thank(bo) }
    ann.thank(cy)
    ann.thank(di)
    office.admin.send(Server.teams.move(bo.id, office.design, office.sales))

    tab = ann.client.open_tab("/diagram")
    expect tab.texts(css(".stats dd")) == ["7", "4", "1", "2"]
    expect tab.texts(css(".helper button > *")) == ["Design", "3 notes", "Support", "1 note"]
    expect tab.texts(css(".helped button > *")) == ["Sales", "3 notes", "Support", "1 note"]
    expect grid_on(tab) == ["Design - 2 1", "Sales 0 - 0", "Support 0 1 -"]
    expect [3, 4].map(
      n => tab.attribute(css("tbody tr:first-child > :nth-child({n})"), "style") else ""
    ) == ["--share: 1;", "--share: 0.5;"]

    // A note is 44 pixels high. On each side, the bars span 7 to 139 and 153 to 197.
    expect [1, 2, 3].map(n => tab.attribute(css(".diagram path:nth-of-type({n})"), "d") else "")
      == [
        "M0 7.0 C50 7.0 50 7.0 100 7.0 V95.0 C50 95.0 50 95.0 0 95.0 Z",
        "M0 95.0 C50 95.0 50 153.0 100 153.0 V197.0 C50 197.0 50 139.0 0 139.0 Z",
        "M0 153.0 C50 153.0 50 95.0 100 95.0 V139.0 C50 139.0 50 197.0 0 197.0 Z",
      ]

    tab.click(css(".helper button.pink"))
    expect tab.count(css("path.lit.pink")) == 2 and tab.count(css("path.lit")) == 2
    expect tab.texts(css(".helped small")) == ["2 of 3 notes", "1 of 1 note"]
  })
}

test "thanks within a team draw nothing" with test_tabs {
  play(() => {
    office = Office()
    hire("Ann", office.sales).thank(hire("Di", office.sales))
    tab = office.admin.open_tab("/diagram")
    expect tab.texts(css(".stats dd")) == ["1", "0", "1", "0"]
    expect tab.is_visible("There's no help between teams to show for March 2027.")
    expect grid_on(tab) == ["Design - 0 0", "Sales 0 - 0", "Support 0 0 -"]
  })
}

test "each month has its own diagram, in which a colleague counts afresh" with test_tabs {
  set_time_limit(2m)
  play(() => {
    office = Office()
    wait(24h * 29)
    (ann, di) = (hire("Ann", office.sales), hire("Di", office.sales))
    bo = hire("Bo", office.design)
    for author in [copy ann, copy ann, copy di] { author.thank(bo) }
    ann.thank(di)
    wait(48h)
    ann.thank(bo)
    bo.thank(di)

    tab = ann.client.open_tab("/diagram")
    expect tab.texts(css(".stats dd")) == ["2", "2", "0", "0"]
    expect grid_on(tab) == ["Design - 1 0", "Sales 1 - 0", "Support 0 0 -"]
    tab.click("Previous month")
    expect tab.is_visible("March 2027") and tab.texts(css(".stats dd")) == ["4", "2", "1", "1"]
    expect grid_on(tab) == ["Design - 2 0", "Sales 0 - 0", "Support 0 0 -"]
  })
}

test "the grid has every open team, and a closed one only in a month with its ribbon"
    with test_tabs {
  set_time_limit(2m)
  play(() => {
    wait(24h * 29)
    Cast { office, ann, bo, cy, mo } = Cast()
    _ = add_team(mo.client, "Legal")
    for author in [copy ann, copy ann, copy cy] { author.thank(bo) }
    bo.thank(ann)
    tab = ann.client.open_tab("/diagram")
    expect grid_on(tab) == ["Design - 0 1 1", "Legal 0 - 0 0", "Sales 1 0 - 0", "Support 0 0 0 -"]

    mo.client.send(Server.teams.move(bo.id, office.design, none))
    for team in mo.client.send(Server.teams.list())[..2] {
      mo.client.send(Server.teams.close(Seen.of(team)))
    }

    wait(48h)
    tab.reload()
    expect grid_on(tab) == ["Sales - 0", "Support 0 -"]
    tab.click("Previous month")
    expect grid_on(tab) == ["Design - 1 1", "Sales 1 - 0", "Support 0 0 -"]
  })
}

test "on a phone, a large grid scrolls in its own box, with the names in view" with test_tabs {
  set_time_limit(2m)
  team_count = each(14, 30)
  play(() => {
    Cast { ann, bo, mo, .. } = Cast()
    for number in 4..team_count { _ = add_team(mo.client, "Team {number}") }
    _ = add_team(mo.client, "W".repeat(30))
    ann.thank(bo)
    tab = ann.client.open_tab("/diagram")
    tab.resize(390, 600)
    expect tab.count(css("tbody td")) == team_count * team_count
    expect not tab.overflows_horizontally(css("html"))

    tab.scroll_by(css(".team-grid"), 5000.0, 5000.0)
    box = tab.bounding_box(css(".team-grid"))
    row_name = tab.bounding_box(css("tbody tr:last-child th"))
    column_name = tab.bounding_box(css("thead th:last-child"))
    expect box.overlaps(row_name) and box.overlaps(column_name) and box.height < 600.0
    expect row_name.x + row_name.width <= column_name.x
    expect not box.overlaps(tab.bounding_box(css("tbody tr:first-child td:nth-child(2)")))
  })
}
