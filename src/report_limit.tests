// The limit on how many open reports someone has.
import tasks
import test_tabs { css }
import server/scenarios { kill, start }
import ./helpers/accounts { invited }
import ./helpers/office { Cast, Worker }
import ./helpers/requests { deleting, hiding_of, open_reports, report_limit_refusal, reporting }
import ./main { play }
import ./reports
import ./roles { Role }
import ./wall { Card }

with scenarios

// Gives the new notes' cards, oldest first.
fn write_notes(author: Worker, recipient: Worker, count: Int) -> List<Card> {
  List.filled_by(count, _ => {
    author.thank(recipient)
    copy author.wall()[0]
  })
}

test "one person can't bury the reports, and only closing one makes room" with test_tabs {
  set_time_limit(2m)
  play(() => {
    Cast { ann, bo, cy, mo, .. } = Cast()
    cards = write_notes(ann, bo, 30)
    for card in cards[..20] { cy.client.send(reporting(card)) }
    tab = cy.client.open_tab("/")
    tab.click(css(".note:first-child [aria-haspopup]"))
    tab.click("Report")
    tab.type("Reason", "It's sarcastic")
    tab.click("Report note")
    expect tab.is_visible(report_limit_refusal) and tab.value("Reason") == "It's sarcastic"
    tab.close()
    bo.client.send(reporting(cards[29]))

    ann.client.send(deleting(cards[0]))
    expect cy.client.send(reporting(cards[20])) fails e and e.message == report_limit_refusal
    kill()
    start([])
    expect cy.client.send(reporting(cards[20])) fails e and e.message == report_limit_refusal

    mo.client.send(Server.reports.dismiss(open_reports(mo.client)[0].id))
    replies = simulate(only: [], () => {
      tasks.map_index(2, i => cy.client.post_call(reporting(cards[20 + i])))
    })

    expect replies.count(reply => reply.status() == 200) == 1
    expect replies.count(reply => reply.contains(report_limit_refusal)) == 1

    mo.client.send(hiding_of(cards[1]))
    cy.client.send(reporting(cards[22]))
    expect cy.client.send(reporting(cards[23])) fails e and e.message == report_limit_refusal
    expect open_reports(mo.client).count(it => it.reporter == "Cy") == 20
  })
}

test "the limit on reports is the same for every role, whoever wrote the notes" {
  role = each(Role.colleague, Role.manager, Role.admin)
  play(() => {
    Cast { office, ann, bo, cy, .. } = Cast()
    di = invited("Di", role, office.sales).0
    for card in write_notes(ann, bo, 10) + write_notes(bo, ann, 10) { di.send(reporting(card)) }
    expect di.send(reporting(write_notes(cy, bo, 1)[0])) fails e
      and e.message == report_limit_refusal
  })
}

test "at the limit, a second report on one note is refused as a second report" {
  play(() => {
    Cast { ann, bo, cy, .. } = Cast()
    cards = write_notes(ann, bo, 21)
    for card in cards[..20] { cy.client.send(reporting(card)) }
    expect cy.client.send(reporting(cards[0])) fails e
      and e.message == "You've already reported this note."
    expect cy.client.send(reporting(cards[20])) fails e and e.message == report_limit_refusal
  })
}
