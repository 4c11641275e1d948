import test_tabs { css }
import server/scenarios { becomes_true, move_clock, wait }
import ./helpers/accounts { signed_in }
import ./helpers/office { Office, hire }
import ./helpers/requests { deleting }
import ./helpers/screens { column }
import ./main { play }
import ./notes
import ./people

with scenarios

test "the ranking goes by teams, then people, and ignores repeats" with test_tabs {
  play(() => {
    office = Office()
    (ann, bo) = (hire("Ann", office.sales), hire("Bo", office.design))
    (cy, di, ed) = (hire("Cy", office.support), hire("Di", office.sales), hire("Ed", office.sales))
    for _ in 0..4 {
      ann.thank(bo)
      bo.thank(ann)
    }

    ann.thank(cy)
    bo.thank(cy)
    for author in [copy ann, copy ed, copy bo] { author.thank(di) }
    for author in [copy ann, copy di] { author.thank(ed) }

    tab = di.client.open_tab("/")
    expect tab.is_visible("You've been thanked by 3 people, and reached 1 other team.")
    expect tab.texts(css(".summary b")) == ["Cy", "Di", "Ann", "Bo"]
    expect tab.texts(css(".summary small"))
      == ["2 teams, 2 people", "1 team, 3 people", "1 team, 1 person", "1 team, 1 person"]
    tab.click("Ranking")
    expect column(tab, 1) == ["1", "2", "3", "3", "5"]
    expect column(tab, 2, "b") == ["Cy", "Di", "Ann", "Bo", "Ed"]
    expect column(tab, 3) == ["Support", "Sales", "Sales", "Design", "Sales"]
    expect column(tab, 4) == ["2", "1", "1", "1", "0"]
    expect column(tab, 5) == ["2", "3", "1", "1", "2"]
    expect column(tab, 6, ".team-badge") == ["Design", "Sales", "Design", "Design", "Sales"]
    expect tab.texts(css(".leader h2")) == ["Cy", "Di", "Ann", "Bo"]
    expect tab.texts(css(".leader p"))[..2] == ["2 other teams, 2 people", "1 other team, 3 people"]
  })
}

test "a colleague who moves counts for their first team, until they delete that note"
    with test_tabs {
  play(() => {
    office = Office()
    (ann, bo) = (hire("Ann", office.support), hire("Bo", office.design))
    ann.thank(bo)
    office.admin.send(Server.teams.move(ann.id, office.support, office.sales))
    ann.thank(bo)
    office.admin.send(Server.teams.move(bo.id, office.design, office.support))
    tab = bo.client.open_tab("/ranking")
    expect column(tab, 3) == ["Design"]
      and column(tab, 5) == ["1"]
      and column(tab, 6) == ["Support"]
    ann.client.send(deleting(ann.wall()[1]))
    expect becomes_true(15s, () => column(tab, 6) == ["Sales"])
    ann.thank(bo)
    expect becomes_true(15s, () => column(tab, 3) == ["Support"])
  })
}

test "a new month starts afresh, and the old one stays as it ended" with test_tabs {
  set_time_limit(2m)
  play(() => {
    office = Office()
    wait(24h * 29)
    (ann, bo, cy) =
      (hire("Ann", office.sales), hire("Bo", office.design), hire("Cy", office.support))
    ann.thank(bo)
    cy.thank(bo)
    ann.thank(cy)
    wait(48h)
    signed_in("admin").send(Server.people.set_disabled(cy.id, true))

    tab = bo.client.open_tab("/ranking")
    expect tab.is_visible("There are no notes from April 2027.") and tab.is_disabled("Next month")
    ann.thank(bo)
    expect becomes_true(15s, () => column(tab, 4) == ["1"]) and tab.is_visible("So far")
    tab.click("Previous month")
    expect tab.is_visible("March 2027")
      and tab.is_visible("Final")
      and tab.is_disabled("Previous month")
    expect column(tab, 2, "b") == ["Bo", "Cy"] and column(tab, 4) == ["2", "1"]
    tab.visit("/ranking?month=9999-12")
    expect tab.is_visible("That month hasn't begun.")
  })
}

test "past months can be reached, even if the first note was written under a fast clock" {
  play(() => {
    office = Office()
    (_, bo) = (hire("Ann", office.sales), hire("Bo", office.design))
    for days in [365, -365] {
      move_clock(24h * days)
      _ = signed_in("ann").send(Server.notes.write(bo.id, "Thanks"))
    }

    move_clock(24h * 31)
    expect signed_in("ann").send(Server.ranking.for_month()).period.previous
      == YearMonth { year: 2027, month: 3 }
  })
}

test "if five people tie for first, none of them is singled out" with test_tabs {
  play(() => {
    office = Office()
    ann = hire("Ann", office.sales)
    for name in ["Bo", "Cy", "Di", "Ed", "Flo"] { ann.thank(hire(name, office.design)) }
    tab = ann.client.open_tab("/ranking")
    expect column(tab, 1) == ["1", "1", "1", "1", "1"] and tab.count(css(".leader")) == 0
  })
}
