// The calls that the page would make about a note, and the lists that it would read.
//
// `Server.FILE.NAME(…)` makes a call. A client's `send` sends it and returns the result, or fails
// as it would on the page. `post_call` returns the whole reply.
import calls { ExportCall, Seen }
import server/scenarios { TestClient }
import ../hiding { HiddenNote }
import ../notes { Wording }
import ../reports { OpenReport }
import ../rows { Reason }
import ../wall { Card }

pub const report_limit_refusal = "You already have 20 reports waiting for a manager."

pub fn deleting(card: Card) -> ExportCall<()> {
  Server.notes.delete(Seen.of(Wording { id: card.id, text: card.text }))
}

pub fn reporting(card: Card, reason: Reason = "It's sarcastic") -> ExportCall<()> {
  Server.reports.add(Seen.of(Wording { id: card.id, text: card.text }), reason)
}

pub fn hiding_of(card: Card, reason: Reason = "Unkind") -> ExportCall<()> {
  Server.hiding.hide(Seen.of(Wording { id: card.id, text: card.text }), reason)
}

pub fn restoring(hidden: HiddenNote) -> ExportCall<()> {
  Server.hiding.restore(Seen.of(hidden.occasion))
}

pub fn open_reports(manager: TestClient) -> List<OpenReport> {
  var page = manager.send(Server.reports.page()), listed = copy page.items
  while page.next is some(next) {
    page = manager.send(Server.reports.page(next))
    listed.extend(page.items)
  }

  expect manager.send(Server.reports.open_count()) == listed.size
  listed
}

pub fn hidden_notes(manager: TestClient) -> List<HiddenNote> {
  manager.send(Server.hiding.page()).items
}
