// The calls that the page would make about a note, and the lists that it would read.
//
// `Server.FILE.NAME(…)` makes a call. A client's `send` sends it and returns the result, or fails
// as it would on the page. `post_call` returns the whole reply.
import calls { Edit, ExportCall, Seen }
import server/scenarios { TestClient }
import ../hiding { HiddenNote }
import ../notes { Wording }
import ../reports { OpenReport }
import ../rows { NoteText, Reason }
import ../wall { Card, Filter }

pub const report_limit_refusal = "You already have 20 reports waiting for a manager."

fn seen(card: Card) -> Seen<Wording> { Seen.of(Wording { id: card.id, text: card.text }) }

pub fn rewording(card: Card, text: NoteText) -> ExportCall<NoteText> {
  Server.notes.reword(card.id, Edit.of(card.text, text))
}

pub fn deleting(card: Card) -> ExportCall<()> { Server.notes.delete(seen(card)) }

pub fn reporting(card: Card, reason: Reason = "It's sarcastic") -> ExportCall<()> {
  Server.reports.add(seen(card), reason)
}

pub fn hiding_of(card: Card, reason: Reason = "Unkind") -> ExportCall<()> {
  Server.hiding.hide(seen(card), reason)
}

pub fn restoring(hidden: HiddenNote) -> ExportCall<()> {
  Server.hiding.restore(Seen.of(hidden.occasion))
}

// `page_at` gives a page's items, and the cursor of the next one.
fn from_every_page<T: Owned>(page_at: fn(Text) -> (List<T>, Text?)) -> List<T> {
  var listed = List<T>(), cursor = ""
  loop {
    (items, next) = page_at(cursor)
    listed.append(items)
    cursor = next else return listed
  }
}

pub fn all_cards(reader: TestClient, filter: Filter = Filter {}) -> List<Card> {
  from_every_page<Card>(before => {
    page = reader.send(Server.wall.page(filter, before))
    (page.cards, page.next)
  })
}

// This also checks the number that the bar shows.
pub fn open_reports(manager: TestClient) -> List<OpenReport> {
  listed = from_every_page<OpenReport>(after => {
    page = manager.send(Server.reports.page(after))
    (page.items, page.next)
  })

  expect manager.send(Server.reports.open_count()) == listed.size
  listed
}

pub fn hidden_notes(manager: TestClient) -> List<HiddenNote> {
  from_every_page<HiddenNote>(before => {
    page = manager.send(Server.hiding.page(before))
    (page.items, page.next)
  })
}
