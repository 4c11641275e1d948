// Searching the wall for words and names, however they're spaced.
import calls { Edit }
import test_tabs
import server/scenarios { wait }
import ./helpers/office { Cast }
import ./helpers/screens { words_on }
import ./main { play }
import ./people
import ./wall { Filter }

with scenarios

test "a note is found by the words that its card shows" with test_tabs {
  sent = "Great job.  Thanks for\nthe slides"
  play(() => {
    Cast { office, ann, bo, cy, .. } = Cast()
    _ = office.admin.send(Server.people.rename(bo.id, Edit.of("Bo", "Bo  Lee")))
    cy.thank(bo, sent)
    tab = ann.client.open_tab("/")
    for search in ["Great job. Thanks", "Great job.   Thanks", "for the slides", "bo lee"] {
      tab.type("Search", search)
      wait(2s)
      expect words_on(tab).size == 1
    }

    for search in ["job.Thanks", "Cy Bo", "Lee Great"] {
      tab.type("Search", search)
      wait(2s)
      expect tab.is_visible("No notes match.")
    }

    expect ann.wall().map(it => (Text(it.text), it.recipient.name)) == [(Text(sent), "Bo  Lee")]
  })
}

table Space   | text: Str {
  plain       | " "
  double      | "  "
  tab         | "\t"
  line_break  | "\n"
  paragraph   | " \r\n\r\n"
  no_break    | "\u{a0}"
  ideographic | "\u{3000} "
}

// The white space before, between and after two words.
data Spacing { before: Space?, between: Space, after: Space? }

fn Spacing.around(self, first: Str, second: Str) -> Text {
  "{@before?.text else ""}{first}{@between.text}{second}{@after?.text else ""}"
}

test "two words are found just if they're neighbors in one name or in the note, however spaced" (
  author: Spacing,
  recipient: Spacing,
  note: Spacing,
  typed: Spacing,
) {
  words = ["Cy", "Ray", "Bo", "Lee", "Great", "job"]
  play(() => {
    Cast { office, bo, cy, .. } = Cast()
    _ = office.admin.send(Server.people.rename(cy.id, Edit.of("Cy", author.around("Cy", "Ray"))))
    _ = office.admin.send(Server.people.rename(bo.id, Edit.of("Bo", recipient.around("Bo", "Lee"))))
    cy.thank(bo, note.around("Great", "job"))

    var found = List<Text>()
    for first in words {
      for second in words {
        for search in [typed.around(first, second), "{first}{second}"] {
          cards = bo.client.send(Server.wall.page(Filter { search })).cards
          if not cards.is_empty() { found.push(search) }
        }
      }
    }

    expect found
      == [typed.around("Cy", "Ray"), typed.around("Bo", "Lee"), typed.around("Great", "job")]
  })
}
