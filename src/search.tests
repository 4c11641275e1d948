// Searching the wall for words and names, however they're spaced.
import calls { Edit }
import test_tabs
import server/scenarios { wait }
import ./main { play }
import ./office { Cast }
import ./people
import ./wall { words_on }

with scenarios

test "a note is found by the words that its card shows" with test_tabs {
  sent = "Great job.  Thanks for\nthe slides"
  play(() => {
    Cast { office, ann, bo, cy, .. } = Cast()
    _ = office.admin.send(Server.people.rename(bo.id, Edit.of("Bo", "Bo  Lee")))
    cy.thank(bo, sent)
    tab = ann.client.open_tab("/")
    for search in ["Great job. Thanks", "Great job.   Thanks", "for the slides", "bo lee"] {
      tab.type("Search", search)
      wait(2s)
      expect words_on(tab).size == 1
    }

    for search in ["job.Thanks", "Cy Bo", "Lee Great"] {
      tab.type("Search", search)
      wait(2s)
      expect tab.is_visible("No notes match.")
    }

    expect ann.wall().map(it => (Text(it.text), it.recipient.name)) == [(Text(sent), "Bo  Lee")]
  })
}
