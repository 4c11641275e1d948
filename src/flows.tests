import test_tabs { css }
import server/scenarios { wait }
import ./main { play }
import ./office { Office, hire }
import ./ranking { column }

with scenarios

test "help is drawn from the thanked team, as wide as its notes, without repeats" with test_tabs {
  play(() => {
    office = Office()
    (ann, di) = (hire("Ann", office.sales), hire("Di", office.sales))
    (bo, cy) = (hire("Bo", office.design), hire("Cy", office.support))
    for author in [copy ann, copy ann, copy ann, copy di, copy cy] { author.thank(bo) }
    ann.thank(cy)
    ann.thank(di)
    office.admin.send(Server.teams.move(bo.id, office.design, office.sales))

    tab = ann.client.open_tab("/diagram")
    expect tab.texts(css(".stats dd")) == ["7", "4", "1", "2"]
    expect tab.texts(css(".helper button > *")) == ["Design", "3 notes", "Support", "1 note"]
    expect tab.texts(css(".helped button > *")) == ["Sales", "3 notes", "Support", "1 note"]
    expect column(tab, 1) == ["Design", "Design", "Support"]
    expect column(tab, 2) == ["Sales", "Support", "Sales"] and column(tab, 3) == ["2", "1", "1"]

    // A note is 44 pixels high. On each side, the bars span 7 to 139 and 153 to 197.
    expect [1, 2, 3].map(n => tab.attribute(css(".diagram path:nth-of-type({n})"), "d") else "")
      == [
        "M0 7.0 C50 7.0 50 7.0 100 7.0 V95.0 C50 95.0 50 95.0 0 95.0 Z",
        "M0 95.0 C50 95.0 50 153.0 100 153.0 V197.0 C50 197.0 50 139.0 0 139.0 Z",
        "M0 153.0 C50 153.0 50 95.0 100 95.0 V139.0 C50 139.0 50 197.0 0 197.0 Z",
      ]

    tab.click(css(".helper button.pink"))
    expect tab.count(css("path.lit.pink")) == 2 and tab.count(css("path.lit")) == 2
    expect tab.texts(css(".helped small")) == ["2 of 3 notes", "1 of 1 note"]
  })
}

test "thanks within a team draw nothing" with test_tabs {
  play(() => {
    office = Office()
    hire("Ann", office.sales).thank(hire("Di", office.sales))
    tab = office.admin.open_tab("/diagram")
    expect tab.texts(css(".stats dd")) == ["1", "0", "1", "0"]
    expect tab.is_visible("There's no help between teams to show for March 2027.")
  })
}

test "each month has its own diagram, in which a colleague counts afresh" with test_tabs {
  set_time_limit(2m)
  play(() => {
    office = Office()
    wait(24h * 29)
    (ann, di) = (hire("Ann", office.sales), hire("Di", office.sales))
    bo = hire("Bo", office.design)
    for author in [copy ann, copy ann, copy di] { author.thank(bo) }
    ann.thank(di)
    wait(48h)
    ann.thank(bo)
    bo.thank(di)

    tab = ann.client.open_tab("/diagram")
    expect tab.texts(css(".stats dd")) == ["2", "2", "0", "0"]
    expect column(tab, 1) == ["Design", "Sales"] and column(tab, 3) == ["1", "1"]
    tab.click("Previous month")
    expect tab.is_visible("March 2027") and tab.texts(css(".stats dd")) == ["4", "2", "1", "1"]
    expect column(tab, 1) == ["Design"] and column(tab, 3) == ["2"]
  })
}
