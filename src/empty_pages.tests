// What a page of notes says when it has none.
import test_tabs { BrowserTab, css }
import server/scenarios { becomes_true }
import ./main { play }
import ./notes { deleting }
import ./office { Cast }
import ./wall { words_on }

with scenarios, test_tabs

fn if_empty(tab: BrowserTab) -> List<Text> { tab.texts(css("main .empty")) }

test "the wall doesn't say that it's empty while it has 24 notes" {
  play(() => {
    Cast { ann, bo, cy, .. } = Cast()
    tabs = [
      ann.client.open_tab("/"),
      cy.client.open_tab("/colleagues/{bo.id}"),
      bo.client.open_tab("/"),
    ]
    expect if_empty(tabs[0]) == ["The wall is empty. Who made your week easier?"]
    expect if_empty(tabs[1]) == ["No notes yet."]

    ann.thank(bo)
    oldest = ann.wall()[0]
    for _ in 0..24 { ann.thank(bo) }
    tabs[2].click("To you")
    for tab in tabs {
      tab.reload()
      tab.click("Older notes")
    }

    ann.client.send(deleting(oldest))
    for tab in tabs {
      expect becomes_true(15s, () => if_empty(tab) == ["No older notes."])
      tab.reload()
      expect if_empty(tab) == ["No older notes."]
      tab.click("Newest notes")
      expect words_on(tab).size == 24
    }
  })
}
