// These scenes call the server directly, as anyone could.
import tasks
import server/scenarios { checkpoint, kill, start, wait }
import ./helpers/accounts { joined }
import ./helpers/office { Cast }
import ./helpers/requests {
  deleting, hidden_notes, hiding_of, open_reports, reporting, restoring, rewording,
}
import ./main { play }
import ./people
import ./ranking
import ./teams

with scenarios

test "each reader but its author can have one open report on a note, which changes nothing" {
  play(() => {
    (Cast { ann, bo, cy, mo, .. }, waiting) = (Cast(), joined("di"))
    ann.thank(bo, "Thanks for nothing")
    (card, before) = (bo.wall()[0], bo.client.send(Server.ranking.for_month()))
    bo.client.send(reporting(card))
    expect bo.client.send(reporting(card)) fails e
      and e.message == "You've already reported this note."
    cy.client.send(reporting(card, "Unkind"))
    expect ann.client.send(reporting(card)) fails e
      and e.message == "You can't report your own note."
    expect waiting.send(reporting(card)) fails e and e.code == "no_team"

    expect bo.wall() == [card] and bo.client.send(Server.ranking.for_month()) == before
    expect before.rows.map(row => (row.other_teams.size, row.people_count)) == [(1, 1)]
    kill()
    start([])
    listed = open_reports(mo.client)
    expect listed.map(it => "{it.reporter}: {it.reason}") == ["Bo: It's sarcastic", "Cy: Unkind"]
    for other in [copy ann.client, copy bo.client, copy cy.client] {
      expect other.send(Server.reports.page()) fails e and e.kind is :forbidden
      expect other.send(Server.reports.open_count()) fails e and e.kind is :forbidden
      expect other.send(Server.reports.dismiss(listed[0].id)) fails e and e.kind is :forbidden
    }

    _ = ann.client.send(rewording(card, "Thanks for the slides"))
    mo.client.send(Server.reports.dismiss(listed[0].id))
    expect open_reports(mo.client).map(it => "{it.reported_text}, {it.today?.text else ""}")
      == ["Thanks for nothing, Thanks for the slides"]
    expect bo.client.send(reporting(card)) fails e and e.code == "changed_elsewhere"
    bo.client.send(reporting(bo.wall()[0]))
    mo.client.send(reporting(mo.wall()[0]))
    expect open_reports(mo.client).map(it => it.reporter) == ["Cy", "Bo", "Mo"]
  })
}

test "a reason has 1 to 200 characters, and isn't blank" {
  play(() => {
    Cast { ann, bo, mo, .. } = Cast()
    ann.thank(bo)
    card = ann.wall()[0]
    for (route, client) in [("reports/add", copy bo.client), ("hiding/hide", copy mo.client)] {
      for reason in ["", " ", "\u{200b}", "é".repeat(201), "é".repeat(200)] {
        seen = `{"id": "ID", "text": "Thanks for your help."}`.replace("ID", card.id)
        reply = client.post("/_calls/{route}", "\{\"seen\": {seen}, \"reason\": \"{reason}\"}")
        is_right = reason.char_count() == 200
        expect (reply.status() == 200) == is_right
        expect reply.contains("Give a reason, in up to 200 characters.") != is_right
      }
    }
  })
}

test "hiding a note closes just its reports, restoring it reopens none, and no mail is sent" {
  play(() => {
    Cast { ann, bo, cy, mo, .. } = Cast()
    for text in ["Other", "Thanks for nothing"] { ann.thank(bo, text) }
    (cards, since) = (ann.wall(), checkpoint())
    for card in cards { bo.client.send(reporting(card)) }
    cy.client.send(reporting(cards[0]))
    mo.client.send(hiding_of(cards[0]))
    expect open_reports(mo.client).map(it => Text(it.reported_text)) == ["Other"]
    expect cy.client.send(reporting(cards[0])) fails e
      and e.message == "That note is no longer on the wall."

    mo.client.send(restoring(hidden_notes(mo.client)[0]))
    mo.client.send(Server.reports.dismiss(open_reports(mo.client)[0].id))
    expect open_reports(mo.client).is_empty()
    cy.client.send(reporting(cards[0]))
    wait(1m)
    expect since.outgoing_calls("MAIL").is_empty()
    _ = joined("di")  // This shows that a mail would have been noticed.
    expect not since.outgoing_calls("MAIL").is_empty()
  })
}

test "reports on a manager's own note wait for another manager, even once it's deleted" {
  is_deleted = each(false, true)
  play(() => {
    Cast { office, bo, mo, .. } = Cast()
    office.admin.send(Server.teams.move(mo.id, none, office.sales))
    mo.thank(bo)
    bo.client.send(reporting(bo.wall()[0]))
    if is_deleted { mo.client.send(deleting(mo.wall()[0])) }

    [report] = open_reports(office.admin) else panic("the admin sees one")
    expect open_reports(mo.client).is_empty()
    for id in [copy report.id, "unknown"] {
      expect mo.client.send(Server.reports.dismiss(id)) fails e
        and e.message == "That report isn't open."
    }

    office.admin.send(Server.reports.dismiss(report.id))
  })
}

test "a report outlasts its note and its author, and can then only be dismissed" {
  play(() => {
    Cast { ann, bo, mo, .. } = Cast()
    for text in ["First", "Second"] { ann.thank(bo, text) }
    cards = ann.wall().reversed()
    for card in cards { bo.client.send(reporting(card)) }
    ann.client.send(deleting(cards[0]))
    mo.client.send(Server.people.set_disabled(ann.id, true))

    listed = open_reports(mo.client)
    expect listed.map(it => "{it.author.name} {it.reported_text} {it.today is none}")
      == ["Ann First true", "Ann Second false"]
    expect mo.client.send(hiding_of(cards[0])) fails e and e.kind is :not_found
    mo.client.send(Server.reports.dismiss(listed[0].id))
    mo.client.send(hiding_of(cards[1]))
    expect open_reports(mo.client).is_empty()
  })
}

test "reports that race each other leave one open, and those that race a hiding leave none" {
  play(() => {
    Cast { ann, bo, cy, mo, .. } = Cast()
    ann.thank(bo)
    card = ann.wall()[0]
    _ = simulate(only: [], () => tasks.map_index(2, _ => bo.client.post_call(reporting(card))))
    expect open_reports(mo.client).size == 1

    _ = simulate(only: [], () => tasks.map_index(2, i => {
      if i == 0 {
        cy.client.post_call(reporting(card))
      } else {
        mo.client.post_call(hiding_of(card))
      }
    }))

    expect open_reports(mo.client).is_empty() and hidden_notes(mo.client).size == 1
  })
}
