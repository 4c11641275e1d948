import test_tabs { css, role }
import server/scenarios { wait }
import ./helpers/accounts { id_of, joined }
import ./helpers/office { Cast, Office, hire }
import ./helpers/screens { fill_in_thanks, words_on }
import ./main { play }
import ./people

with scenarios

test "a colleague posts thanks, and is told when it's a repeat" with test_tabs {
  play(() => {
    office = Office()
    (ann, bo) = (hire("Ann", office.sales), hire("Bo", office.design))
    bo.thank(ann, "The intro")
    tab = ann.client.open_tab("/")
    fill_in_thanks(tab, "Bo (Design)", "The slides")
    tab.click("Post thanks")
    expect tab.is_visible("Your thanks are on the wall.")
    expect tab.value("Who helped you?") == "" and tab.value("What did they do?") == ""
    fill_in_thanks(tab, "Bo (Design)", "The logo")
    tab.click("Post thanks")
    expect tab.has_text(css(".toasts"), "the ranking counts you once")
    expect words_on(tab) == ["The logo", "The slides", "The intro"]
  })
}

test "the form offers everyone else on a team, and tells namesakes apart" with test_tabs {
  play(() => {
    office = Office()
    (ann, _) = (hire("Ann", office.sales), hire("Bo", office.design))
    _ = office.admin.send(Server.people.invite("Bo", "bo2@example.com", :colleague, office.design))
    expect (ann.client.send(Server.colleagues.thankable()) else []).map(choice => choice.label)
      == ["Bo (Design)", "Bo (Design) #2"]
    tab = ann.client.open_tab("/")
    fill_in_thanks(tab, "Bo (Design) #2", "The slides")
    tab.click("Post thanks")
    expect ann.wall()[0].recipient.id == id_of(office.admin, "bo2")
    expect not office.admin.open_tab("/").is_visible("Post thanks")
  })
}

test "a namesake has the same number in everyone's form, even the other namesake's" with test_tabs {
  play(() => {
    Cast { office, ann, bo, .. } = Cast()
    _ = office.admin.send(Server.people.invite("Bo", "bo2@example.com", :colleague, office.design))
    (anns, bos) = (ann.client.open_tab("/"), bo.client.open_tab("/"))
    anns.type("Who helped you?", "Bo")
    expect anns.texts(css("[role=option]")) == ["Bo (Design)", "Bo (Design) #2"]
    bos.type("Who helped you?", "Bo")
    expect bos.texts(css("[role=option]")) == ["Bo (Design) #2"]
  })
}

test "namesakes are told apart, even if a phone put a space after one's name" with test_tabs {
  play(() => {
    office = Office()
    (ann, _) = (hire("Ann", office.sales), hire("Bo", office.design))
    _ = office.admin.send(Server.people.invite("Bo ", "bo2@example.com", :colleague, office.design))
    tab = ann.client.open_tab("/")
    tab.type("Who helped you?", "Bo")
    expect tab.texts(css("[role=option]")) == ["Bo (Design)", "Bo (Design) #2"]
  })
}

test "a label keeps its invisible characters, though they don't set a namesake apart" {
  play(() => {
    Cast { office, ann, .. } = Cast()
    _ = office.admin.send(
      Server.people.invite("B\u{200d}ó", "bo2@example.com", :colleague, office.design)
    )
    expect (ann.client.send(Server.colleagues.thankable()) else [])
        .map(choice => choice.label)
        .sorted()
      == ["Bo (Design)", "B\u{200d}ó (Design) #2", "Cy (Support)"]
  })
}

test "Enter picks the colleague whose name begins with what was typed" with test_tabs {
  play(() => {
    office = Office()
    _ = (hire("Bo", office.design), hire("Desmond", office.sales))
    tab = hire("Ann", office.sales).client.open_tab("/")
    tab.type("Who helped you?", "des")
    tab.press("enter")
    expect tab.value("Who helped you?") == "Desmond (Sales)"
  })
}

test "a note is posted once, whatever the network does" with test_tabs {
  play(() => {
    office = Office()
    (ann, bo) = (hire("Ann", office.sales), hire("Bo", office.design))
    tab = ann.client.open_tab("/")
    fill_in_thanks(tab, "Bo (Design)", "The slides")
    tab.set_network(each(:lost_request(1), :lost_reply(1), :repeat(5s)))
    tab.click("Post thanks")
    wait(45s)
    expect bo.wall().size == 1 and tab.value("What did they do?") == ""
  })
}

test "if someone leaves while a note to them is on its way, its author keeps the words"
    with test_tabs {
  play(() => {
    office = Office()
    (ann, bo) = (hire("Ann", office.sales), hire("Bo", office.design))
    tab = ann.client.open_tab("/")
    fill_in_thanks(tab, "Bo (Design)", "The slides")
    tab.set_network(:late_request(2s))
    tab.click("Post thanks")
    office.admin.send(Server.people.set_disabled(bo.id, true))
    wait(5s)
    expect tab.is_visible("They aren't on a team, so they can't be thanked.")
    expect tab.value("What did they do?") == "The slides"
  })
}

test "a colleague's page has their months and their notes" with test_tabs {
  set_time_limit(2m)
  play(() => {
    office = Office()
    wait(24h * 29)
    (ann, bo) = (hire("Ann", office.sales), hire("Bo", office.design))
    cy = hire("Cy", office.design)
    ann.thank(cy, "Not for Bo")
    cy.thank(bo, "In March")
    wait(48h)
    cy.thank(bo, "In April")

    tab = ann.client.open_tab("/ranking")
    tab.click(css("tbody a.person"))
    tab.click("Thank Bo")
    tab.type("What did they do?", "Just now")
    tab.click("Post thanks")
    expect words_on(tab) == ["Just now", "In April", "In March"]
    expect tab.texts(css(".result b")) == ["April 2027", "March 2027"]
    expect tab.texts(css(".result .place")) == ["1", "2"]
    expect tab.texts(css(".result small")) == ["1 other team, 2 people", "0 other teams, 1 person"]
    tab.visit("/colleagues/{ann.id}")
    expect tab.is_visible("No notes yet.") and not tab.is_visible("Thank Ann")
  })
}

test "someone who is waiting to be let in has no page" {
  play(() => {
    (office, _) = (Office(), joined("mal"))
    asking = Server.colleagues.profile(id_of(office.admin, "mal"))
    expect hire("Ann", office.sales).client.send(asking) fails e and e.kind is :not_found
  })
}
