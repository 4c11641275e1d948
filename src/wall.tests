import test_tabs { BrowserTab, css }
import server/scenarios { becomes_true, wait }
import ./helpers/office { Cast, Office, hire }
import ./helpers/requests { open_reports, reporting, rewording }
import ./helpers/screens { words_on }
import ./main { play }

with scenarios

test "the wall shows who thanked whom, newest first, as notes arrive" with test_tabs {
  play(() => {
    office = Office()
    (ann, bo) = (hire("Ann", office.sales), hire("Bo", office.design))
    tab = office.admin.open_tab("/")
    expect tab.is_visible("The wall is empty. Who made your week easier?")
    ann.thank(bo, "The slides")
    bo.thank(ann, "The intro")
    expect becomes_true(15s, () => words_on(tab) == ["The intro", "The slides"])
    expect tab.texts(css(".note h3")) == ["Ann", "Bo"]
    expect tab.texts(css(".note .team-badge")) == ["Sales", "Design"]
    expect tab.texts(css(".note .from")) == ["From Bo in Design", "From Ann in Sales"]
    expect tab.count(css(".note button")) == 2
    tab.click("Options for Ann's note to Bo")
    expect tab.texts(css("[role=menuitem]")) == ["Report", "Hide"]
  })
}

test "the wall is narrowed by person, by team and by words" with test_tabs {
  play(() => {
    office = Office()
    (ann, bo, cy) =
      (hire("Ann", office.sales), hire("Bo", office.design), hire("Cy", office.support))
    ann.thank(bo, "Slides")
    bo.thank(cy, "Café tips")
    cy.thank(ann, "Refund")
    tab = ann.client.open_tab("/")
    tab.click("To you")
    expect words_on(tab) == ["Refund"]
    tab.click("From you")
    expect words_on(tab) == ["Slides"]
    tab.click("Everyone")
    tab.type("Team", "Support")
    expect words_on(tab) == ["Refund", "Café tips"]
    for search in ["cafe", "bo", " CAFÉ "] {
      tab.type("Search", search)
      wait(2s)
      expect words_on(tab) == ["Café tips"]
    }

    tab.type("Search", "slides")
    expect becomes_true(2s, () => tab.is_visible("No notes match."))
  })
}

test "older notes go on where a page ends, and a new filter starts from the newest" with test_tabs {
  play(() => {
    office = Office()
    (ann, bo) = (hire("Ann", office.sales), hire("Bo", office.design))
    bo.thank(ann, "First")
    for number in 1..=26 { ann.thank(bo, "{number}") }
    bo.thank(ann, "Last")
    tab = ann.client.open_tab("/?whose=from_me")
    expect words_on(tab).size == 24 and words_on(tab)[23] == "3"
    tab.click("Older notes")
    expect words_on(tab) == ["2", "1"] and not tab.is_visible("Older notes")
    tab.click("To you")
    expect words_on(tab) == ["Last", "First"]
  })
}

test "paging keeps the tab, the team and a search that has to be escaped" with test_tabs {
  search = "R&D #1 at 100%"
  play(() => {
    Cast { office, ann, bo, cy, .. } = Cast()
    cy.thank(bo, "{search} 0")
    ann.thank(bo, "Other")
    for number in 1..=25 { ann.thank(bo, "{search} {number}") }
    newest = List.filled_by(24, at => Text("{search} {25 - at}"))
    chosen: List<Text> = ["To you", office.sales, search]

    tab = bo.client.open_tab("/")
    tab.click("To you")
    tab.type("Team", "Sales")
    tab.type("Search", search)
    wait(2s)
    expect words_on(tab) == newest and filters_on(tab) == chosen
    tab.click("Older notes")
    expect words_on(tab) == ["{search} 1"] and filters_on(tab) == chosen
    expect not tab.is_visible("Older notes")
    tab.click("Newest notes")
    expect words_on(tab) == newest and filters_on(tab) == chosen
  })
}

fn filters_on(tab: BrowserTab) -> List<Text> {
  tab.texts(css("[role=tab][aria-selected=true]")) + [tab.value("Team"), tab.value("Search")]
}

test "an author rewords a note, but not to a blank, and then deletes it" with test_tabs {
  play(() => {
    office = Office()
    ann = hire("Ann", office.sales)
    ann.thank(hire("Bo", office.design))
    tab = ann.client.open_tab("/")
    tab.click("Change your note to Bo")
    tab.click("Edit")
    tab.type("Your note", " ")
    tab.click("Save")
    expect tab.is_visible("Say what they did for you, in up to 500 characters.")
    tab.type("Your note", "The slides")
    tab.click("Save")
    expect words_on(tab) == ["The slides"] and tab.has_text(css(".when"), "edited")

    tab.click("Change your note to Bo")
    tab.click("Delete")
    tab.click("Delete it")
    expect words_on(tab).is_empty()
  })
}

test "a colleague reports another's note from its menu, just once" with test_tabs {
  play(() => {
    Cast { ann, bo, mo, .. } = Cast()
    ann.thank(bo, "Thanks for nothing")
    tab = bo.client.open_tab("/")
    for _ in 0..2 {
      tab.click("Options for Ann's note to Bo")
      expect tab.texts(css("[role=menuitem]")) == ["Report"]
      tab.click("Report")
      tab.type("Reason", "It's sarcastic")
      tab.click("Report note")
    }

    expect tab.is_visible("You've already reported this note.")
    expect words_on(tab) == ["Thanks for nothing"]
    expect open_reports(mo.client).map(it => "{it.reporter}: {it.reason}") == ["Bo: It's sarcastic"]
  })
}

test "a manager hides a note from its menu, and its author finds it under From you" with test_tabs {
  play(() => {
    Cast { ann, bo, mo, .. } = Cast()
    ann.thank(bo, "Thanks for nothing")
    bo.client.send(reporting(bo.wall()[0]))
    (tab, own) = (mo.client.open_tab("/colleagues/{bo.id}"), ann.client.open_tab("/"))
    tab.click("Options for Ann's note to Bo")
    tab.click("Hide")
    tab.type("Reason", "Unkind")
    tab.click("Hide note")
    expect tab.is_visible("No notes yet.") and tab.count(css("dialog")) == 0
    expect tab.is_visible("The note is hidden. You can restore it under Reports.")

    expect becomes_true(15s, () => words_on(own).is_empty())
    own.click("From you")
    expect words_on(own) == ["Thanks for nothing"] and own.count(css(".note button")) == 0
    expect own.texts(css(".hidden-for")) == ["Hidden by a manager Unkind"]
    expect not own.received_text().contains("sarcastic")
  })
}

test "if a note is reworded while its dialog is open, a second press goes ahead" with test_tabs {
  play(() => {
    Cast { ann, bo, mo, .. } = Cast()
    ann.thank(bo, "Before")
    tab = mo.client.open_tab("/")
    tab.click("Options for Ann's note to Bo")
    tab.click("Hide")
    tab.type("Reason", "Unkind")
    _ = ann.client.send(rewording(ann.wall()[0], "After"))
    expect becomes_true(15s, () => tab.texts(css("dialog .quoted")) == ["After"])
    tab.click("Hide note")
    expect ann.wall().size == 1 and tab.value("Reason") == "Unkind"
    tab.click("Hide note")
    expect ann.wall().is_empty()
  })
}
