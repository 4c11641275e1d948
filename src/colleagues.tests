import test_tabs { BrowserTab, css, role }
import server/scenarios { wait }
import ./main { play }
import ./office { Office, hire }
import ./people { id_of }
import ./wall { words_on }

with scenarios

fn fill_in_thanks(tab: BrowserTab, label: Str, text: Str) {
  tab.type("Who helped you?", label.first_bytes(2))
  tab.click(role(:option, label))
  tab.type("What did they do?", text)
}

test "a colleague posts thanks, and is told when it's a repeat" with test_tabs {
  play(() => {
    office = Office()
    (ann, bo) = (hire("Ann", office.sales), hire("Bo", office.design))
    bo.thank(ann, "The intro")
    tab = ann.client.open_tab("/")
    fill_in_thanks(tab, "Bo (Design)", "The slides")
    tab.click("Post thanks")
    expect tab.is_visible("Your thanks are on the wall.")
    expect tab.value("Who helped you?") == "" and tab.value("What did they do?") == ""
    fill_in_thanks(tab, "Bo (Design)", "The logo")
    tab.click("Post thanks")
    expect tab.has_text(css(".toasts"), "the ranking counts you once")
    expect words_on(tab) == ["The logo", "The slides", "The intro"]
  })
}

test "the form offers everyone else on a team, and tells namesakes apart" with test_tabs {
  play(() => {
    office = Office()
    (ann, _) = (hire("Ann", office.sales), hire("Bo", office.design))
    office.admin.send(Server.people.invite("Bo", "bo2@example.com", :colleague, office.design))
    expect (ann.client.send(Server.colleagues.thankable()) else []).map(choice => choice.label)
      == ["Bo (Design)", "Bo (Design) #2"]
    tab = ann.client.open_tab("/")
    fill_in_thanks(tab, "Bo (Design) #2", "The slides")
    tab.click("Post thanks")
    expect ann.wall()[0].recipient.id == id_of(office.admin, "bo2")
    expect not office.admin.open_tab("/").is_visible("Post thanks")
  })
}

test "a note is posted once, whatever the network does" with test_tabs {
  play(() => {
    office = Office()
    (ann, bo) = (hire("Ann", office.sales), hire("Bo", office.design))
    tab = ann.client.open_tab("/")
    fill_in_thanks(tab, "Bo (Design)", "The slides")
    tab.set_network(each(:lost_request(1), :lost_reply(1), :repeat(5s)))
    tab.click("Post thanks")
    wait(45s)
    expect bo.wall().size == 1 and tab.value("What did they do?") == ""
  })
}

test "if someone leaves while a note to them is on its way, its author keeps the words"
    with test_tabs {
  play(() => {
    office = Office()
    (ann, bo) = (hire("Ann", office.sales), hire("Bo", office.design))
    tab = ann.client.open_tab("/")
    fill_in_thanks(tab, "Bo (Design)", "The slides")
    tab.set_network(:late_request(2s))
    tab.click("Post thanks")
    office.admin.send(Server.people.set_disabled(bo.id, true))
    wait(5s)
    expect tab.is_visible("They aren't on a team, so they can't be thanked.")
    expect tab.value("What did they do?") == "The slides"
  })
}
