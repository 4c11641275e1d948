// What a list that comes in pages says when a page has nothing on it.
import test_tabs { BrowserTab, css }
import server/scenarios { becomes_true, wait }
import ./helpers/office { Cast, hire }
import ./helpers/requests { deleting, hiding_of, reporting }
import ./helpers/screens { words_on }
import ./main { play }

with scenarios, test_tabs

fn if_empty(tab: BrowserTab) -> List<Text> { tab.texts(css("main .empty")) }

test "the wall doesn't say that it's empty while it has 24 notes" {
  play(() => {
    Cast { ann, bo, cy, .. } = Cast()
    tabs = [
      ann.client.open_tab("/"),
      cy.client.open_tab("/colleagues/{bo.id}"),
      bo.client.open_tab("/"),
    ]
    expect if_empty(tabs[0]) == ["The wall is empty. Who made your week easier?"]
    expect if_empty(tabs[1]) == ["No notes yet."]

    ann.thank(bo)
    oldest = ann.wall()[0]
    for _ in 0..24 { ann.thank(bo) }
    tabs[2].click("To you")
    for tab in tabs {
      tab.reload()
      tab.click("Older notes")
    }

    ann.client.send(deleting(oldest))
    for tab in tabs {
      expect becomes_true(15s, () => if_empty(tab) == ["No older notes."])
      tab.reload()
      expect if_empty(tab) == ["No older notes."]
      tab.click("Newest notes")
      expect words_on(tab).size == 24
    }
  })
}

test "a later page of notes that's emptied only says that there are no older ones" {
  set_time_limit(2m)
  is_hidden = each(false, true)
  play(() => {
    Cast { office, ann, bo, mo, .. } = Cast()
    ann.thank(bo)
    oldest = ann.wall()[0]
    for _ in 0..24 { ann.thank(bo) }
    var tabs: List<BrowserTab> = [bo.client.open_tab("/?whose=to_me")]
    for address in ["/", "/?team={office.sales}", "/?search=help", "/colleagues/{bo.id}"] {
      tabs.push(ann.client.open_tab(address))
    }

    // Its author still finds a hidden note there.
    if not is_hidden { tabs.push(ann.client.open_tab("/?whose=from_me")) }
    for tab in tabs { tab.click("Older notes") }
    if is_hidden { mo.client.send(hiding_of(oldest)) } else { ann.client.send(deleting(oldest)) }
    wait(15s)
    expect tabs.map(tab => if_empty(tab).join(" ")) == tabs.map(_ => Text("No older notes."))
  })
}

test "an emptied later page of reports or hidden notes doesn't say that there are none at all" {
  set_time_limit(2m)
  play(() => {
    Cast { ann, bo, cy, mo, .. } = Cast()
    for number in 0..25 {
      ann.thank(bo)
      mo.client.send(hiding_of(ann.wall()[0]))
      ann.thank(bo)
      [copy bo, copy cy][number % 2].client.send(reporting(ann.wall()[0]))
    }

    tab = mo.client.open_tab("/reports")
    tab.click("Later reports")
    tab.click("Hidden earlier")
    tab.click("Dismiss Bo's report on Ann's note to Bo")
    tab.click("Restore Ann's note to Bo")
    expect if_empty(tab) == ["No later reports.", "None hidden earlier."]
  })
}

test "an emptied later page of the notes behind a place says that there are no later ones" {
  set_time_limit(2m)
  play(() => {
    Cast { office, bo, .. } = Cast()
    authors = List.filled_by(25, at => hire("P{at}", office.sales))
    for author in authors { author.thank(bo) }
    tab = bo.client.open_tab("/ranking")
    tab.click("See the notes for Bo")
    tab.click("Later notes")
    expect tab.texts(css("article .author")) == ["P24"]

    authors[24].client.send(deleting(bo.wall()[0]))
    expect becomes_true(15s, () => if_empty(tab) == ["No later notes."])
    tab.click("Oldest notes")
    expect tab.count(css("article")) == 24 and not tab.is_visible("Later notes")
  })
}
