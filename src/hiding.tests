// These scenes call the server directly, as anyone could.
import tasks
import server/scenarios { kill, move_clock, start }
import ./helpers/office { Cast, Worker }
import ./helpers/requests { deleting, hidden_notes, hiding_of, restoring, rewording }
import ./main { play }
import ./teams
import ./wall { Card, Filter }

with scenarios

fn words_found(reader: Worker, filter: Filter = Filter {}) -> List<Text> {
  reader.client.send(Server.wall.page(filter)).cards.map(card => Text(card.text))
}

const from_me = Filter { is_from_me: true }

test "after a restart, only its author finds a hidden note, and can't change it" {
  play(() => {
    Cast { office, ann, bo, cy, mo } = Cast()
    ann.thank(bo, "Thanks for nothing")
    card = ann.wall()[0]
    mo.client.send(hiding_of(card))
    kill()
    start([])

    filters = [
      Filter {}, Filter { search: "nothing" }, Filter { recipient_id: bo.id },
      Filter { is_to_me: true }, Filter { team_id: office.design },
    ]
    for reader in [copy ann, copy bo, copy cy, copy mo] {
      for filter in filters { expect words_found(reader, filter) == [] }
      expect words_found(reader, from_me).size == if reader.id == ann.id { 1 } else { 0 }
    }

    expect ann.client.send(Server.wall.page(from_me)).cards
      == [Card { ..card, hidden_for: "Unkind", may_edit: false, may_delete: false }]
    refusal = "A manager has hidden this note, so it can't be changed."
    expect ann.client.send(rewording(card, "Sorry")) fails e and e.message == refusal
    expect ann.client.send(deleting(card)) fails e and e.message == refusal
    expect cy.client.send(restoring(hidden_notes(mo.client)[0])) fails e and e.kind is :forbidden
    expect cy.client.send(Server.hiding.page()) fails e and e.kind is :forbidden
  })
}

test "hidden notes are listed latest hidden first, and each is restored to its old place" {
  play(() => {
    Cast { office, ann, bo, mo, .. } = Cast()
    for text in ["1", "2", "3"] { ann.thank(bo, text) }
    cards = ann.wall()
    mo.client.send(hiding_of(cards[1], "First"))
    move_clock(-1h)
    office.admin.send(hiding_of(cards[2], "Second"))
    mo.client.send(hiding_of(cards[0], "Third"))

    hidden = hidden_notes(mo.client)
    expect hidden.map(it => "{it.text} {it.hidden_by} {it.reason}")
      == ["3 Mo Third", "1 Admin Second", "2 Mo First"]
    for it in hidden { mo.client.send(restoring(it)) }
    expect ann.wall() == cards and hidden_notes(mo.client).is_empty()
  })
}

test "a manager can't hide or restore their own note, and only finds it under From you" {
  play(() => {
    Cast { office, bo, mo, .. } = Cast()
    office.admin.send(Server.teams.move(mo.id, none, office.sales))
    mo.thank(bo, "Mine")
    card = mo.wall()[0]
    expect mo.client.send(hiding_of(card)) fails e and e.kind is :forbidden
    expect bo.client.send(hiding_of(card)) fails e and e.kind is :forbidden

    office.admin.send(hiding_of(card))
    expect words_found(mo) == [] and hidden_notes(mo.client).is_empty()
    expect words_found(mo, from_me) == ["Mine"]
    expect mo.client.send(restoring(hidden_notes(office.admin)[0])) fails e and e.kind is :forbidden
  })
}

test "a screen that's out of date hides no new words, and undoes no later hiding" {
  play(() => {
    Cast { office, ann, bo, mo, .. } = Cast()
    ann.thank(bo)
    stale = ann.wall()[0]
    _ = ann.client.send(rewording(stale, "Reworded"))
    expect mo.client.send(hiding_of(stale)) fails e and e.code == "changed_elsewhere"

    card = ann.wall()[0]
    mo.client.send(hiding_of(card))
    first = hidden_notes(mo.client)[0]
    office.admin.send(restoring(first))
    expect mo.client.send(restoring(first)) fails e and e.message == "That note isn't hidden."
    office.admin.send(hiding_of(card))
    expect mo.client.send(restoring(first)) fails e and e.code == "changed_elsewhere"
  })
}

test "of two managers who hide a note at the same time, just one succeeds" {
  play(() => {
    Cast { office, ann, bo, mo, .. } = Cast()
    ann.thank(bo)
    (card, managers) = (ann.wall()[0], [copy mo.client, copy office.admin])
    replies = simulate(only: [], () => {
      tasks.map_index(2, i => managers[i].post_call(hiding_of(card, "Reason {i}")))
    })

    expect replies.map(reply => reply.status()).sorted() == [200, 404]
    expect hidden_notes(mo.client).map(it => "{it.hidden_by}: {it.reason}")
      == [if replies[0].status() == 200 { "Mo: Reason 0" } else { "Admin: Reason 1" }]
  })
}

test "a hidden note still counts toward its author's limit" {
  play(() => {
    Cast { ann, bo, mo, .. } = Cast()
    for _ in 0..50 { ann.thank(bo) }
    mo.client.send(hiding_of(ann.wall()[0]))
    expect ann.thank(bo) fails e
      and e.message == "You've written 50 notes in the last 24 hours. Try again later."
    move_clock(24h)
    ann.thank(bo)
  })
}
