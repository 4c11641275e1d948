import test_tabs { css }
import server/scenarios { move_clock, wait }
import ./helpers/accounts { invited }
import ./helpers/office { Office, hire }
import ./helpers/requests { deleting, rewording }
import ./helpers/screens { column }
import ./main { play }
import ./people
import ./teams

with scenarios

test "a manager sees who has waited longest, and thanks them" with test_tabs {
  set_time_limit(2m)
  play(() => {
    office = Office()
    (ann, bo, cy) =
      (hire("Ann", office.sales), hire("Bo", office.design), hire("Cy", office.design))
    office.admin.send(Server.people.set_disabled(hire("Leaver", office.sales).id, true))
    bo.thank(ann)
    wait(24h * 5)
    cy.thank(bo)
    wait(24h * 15)
    cy.thank(ann)
    office.admin.send(Server.teams.move(cy.id, office.design, office.support))
    wait(24h * 13)
    (manager, _) = invited("Di", :manager, office.sales)
    wait(24h * 2)

    tab = manager.open_tab("/overlooked")
    expect column(tab, 1, "b") == ["Cy", "Bo", "Ann", "Di"]
    expect column(tab, 2) == ["Support", "Design", "Sales", "Sales"]
    expect column(tab, 3)[..3]
      == ["Never, since joining on Mar 1, 2027", "Mar 6, 2027", "Mar 21, 2027"]
    expect column(tab, 4) == ["35 days", "30 days", "15 days", "2 days"]
    expect tab.texts(css(".stats dd")) == ["4", "2", "2"] and not tab.is_visible("Thank Di")

    tab.click("Thank Cy")
    tab.type("What did they do?", "The rota")
    tab.click("Post thanks")
    expect column(tab, 1, "b") == ["Bo", "Ann", "Di", "Cy"]
    expect tab.texts(css(".stats dd")) == ["4", "1", "1"]
  })
}

fn days_waited(office: Office) -> List<Text> {
  office.admin.send(Server.overlooked.list()).map(spell => "{spell.person.name} {spell.days}")
}

test "a wait goes on while someone is off their team" {
  play(() => {
    office = Office()
    bo = hire("Bo", office.design)
    hire("Ann", office.sales).thank(bo)
    office.admin.send(Server.teams.move(bo.id, office.design, none))
    wait(24h * 10)
    office.admin.send(Server.teams.move(bo.id, none, office.design))
    expect days_waited(office) == ["Ann 10", "Bo 10"]
  })
}

test "a moment off their team doesn't erase anyone's wait" {
  play(() => {
    office = Office()
    (ann, bo, cy) =
      (hire("Ann", office.sales), hire("Bo", office.design), hire("Cy", office.design))
    wait(24h)
    ann.thank(bo)
    wait(24h * 3)
    bo.thank(ann)
    wait(24h)
    for id in [copy bo.id, copy cy.id] {
      office.admin.send(Server.teams.move(id, office.design, none))
      office.admin.send(Server.teams.move(id, none, office.support))
    }

    expect days_waited(office) == ["Cy 5", "Bo 4", "Ann 1"]
  })
}

test "deleting a note goes back to the one before, and rewording one changes nothing" {
  set_time_limit(2m)
  play(() => {
    office = Office()
    bo = hire("Bo", office.design)
    wait(24h)
    ann = hire("Ann", office.sales)
    for _ in 0..2 {
      wait(48h)
      ann.thank(bo)
    }

    wait(25h)
    [newer, older] = ann.wall() else panic("she wrote two")
    _ = ann.client.send(rewording(older, "Reworded"))
    expect days_waited(office) == ["Ann 5", "Bo 1"]
    ann.client.send(deleting(newer))
    expect days_waited(office) == ["Ann 5", "Bo 3"]
    ann.client.send(deleting(ann.wall()[0]))
    expect days_waited(office) == ["Bo 6", "Ann 5"]
    expect office.admin.send(Server.overlooked.list())[0].last_thanked is none
  })
}

test "nobody has waited less than no time, after a fast clock is put right" {
  play(() => {
    office = Office()
    (ann, bo) = (hire("Ann", office.sales), hire("Bo", office.design))
    move_clock(72h)
    ann.thank(bo)
    move_clock(-72h)
    expect days_waited(office) == ["Ann 0", "Bo 0"]
  })
}

test "a colleague isn't offered the list, and is refused it" with test_tabs {
  play(() => {
    ann = hire("Ann", Office().sales)
    expect ann.client.open_tab("/").texts(css("header nav a")) == ["Wall", "Ranking", "Diagram"]
    expect ann.client.send(Server.overlooked.list()) fails e and e.kind is :forbidden
  })
}
