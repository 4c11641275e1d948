// These scenes call the server directly, as anyone could.
import tasks
import server/scenarios { anonymous, kill, move_clock, start, wait }
import ./helpers/accounts { id_of, joined }
import ./helpers/office { Office, hire }
import ./helpers/requests { deleting, rewording }
import ./main { play }
import ./people
import ./teams
import ./time_zone

with scenarios

test "a note needs two different people, who are both on teams" {
  play(() => {
    (office, stranger) = (Office(), joined("mal"))
    (ann, leaver) = (hire("Ann", office.sales), hire("Bo", office.design))
    office.admin.send(Server.people.set_disabled(leaver.id, true))

    expect ann.thank(ann) fails e and e.message == "You can't thank yourself."
    for id in [id_of(office.admin, "mal"), copy leaver.id, "nobody"] {
      expect ann.client.send(Server.notes.write(id, "Thanks")) fails e
        and e.message == "They aren't on a team, so they can't be thanked."
    }

    to_ann = Server.notes.write(ann.id, "Thanks")
    expect office.admin.send(to_ann) fails e
      and e.message == "You need to be on a team to thank someone."
    expect stranger.send(to_ann) fails e
      and e.message == "A manager needs to put you on a team first."
    expect anonymous().send(to_ann) fails e and e.kind is :signed_out
    expect ann.wall().is_empty()
  })
}

test "neither the person who was thanked nor an admin can edit or delete a note" {
  play(() => {
    office = Office()
    (ann, bo) = (hire("Ann", office.sales), hire("Bo", office.design))
    ann.thank(bo)
    card = ann.wall()[0]
    for other in [copy bo.client, copy office.admin] {
      expect other.send(rewording(card, "Bo is great")) fails e
        and e.message == "Only the person who wrote a note can change it."
      expect other.send(deleting(card)) fails e and e.kind is :forbidden
    }

    expect ann.wall() == [card]
  })
}

test "a note keeps its teams through moves, an edit, a closure and a restart" {
  play(() => {
    office = Office()
    (ann, bo) = (hire("Ann", office.sales), hire("Bo", office.design))
    ann.thank(bo)
    card = ann.wall()[0]
    office.admin.send(Server.teams.move(ann.id, office.sales, office.support))
    office.admin.send(Server.teams.move(bo.id, office.design, office.support))
    office.admin.send(Server.teams.close(Seen.of(card.recipient.team)))
    _ = ann.client.send(rewording(card, "Reworded"))
    kill()
    start([])
    ann.thank(bo)
    expect ann.wall().map(it => "{it.author.team.name} to {it.recipient.team.name}")
      == ["Support to Support", "Sales to Design"]
  })
}

test "once the office's month is over, a note can be reworded but not deleted" {
  set_time_limit(2m)
  play(() => {
    office = Office()
    _ = office.admin.send(Server.time_zone.change(Edit.of("UTC", "Pacific/Auckland")))
    wait(24h * 29)
    (ann, bo) = (hire("Ann", office.sales), hire("Bo", office.design))
    ann.thank(bo)
    card = ann.wall()[0]
    wait(27h)  // It's now noon on March 31 in UTC, and April in Auckland.

    expect card.may_delete and not ann.wall()[0].may_delete
    expect ann.client.send(deleting(card)) fails e and e.message.contains("ranking is final")
    _ = ann.client.send(rewording(card, "Reworded"))
  })
}

test "notes from a later month can be reworded but not deleted yet, and don't stop a new one" {
  play(() => {
    office = Office()
    var ann = hire("Ann", office.sales)
    bo = hire("Bo", office.design)
    move_clock(24h * 366)
    ann.sign_in_again()
    for _ in 0..50 { ann.thank(bo) }
    move_clock(-24h * 366)

    ann.sign_in_again()
    card = ann.wall()[0]
    expect ann.client.send(deleting(card)) fails e
      and e.message
        == "This note is dated in a later month, so it can't be deleted yet. You can still reword it."
    _ = ann.client.send(rewording(card, "Reworded"))
    ann.thank(bo, "New")
    expect ann.wall()[..2].map(it => Text(it.text)) == ["New", "Reworded"]
  })
}

test "a note isn't deleted from a screen that shows its old words, or deleted twice" {
  play(() => {
    office = Office()
    ann = hire("Ann", office.sales)
    ann.thank(hire("Bo", office.design))
    stale = ann.wall()[0]
    _ = ann.client.send(rewording(stale, "Reworded"))
    expect ann.client.send(deleting(stale)) fails e and e.code == "changed_elsewhere"
    ann.client.send(deleting(ann.wall()[0]))
    expect ann.client.send(deleting(stale)) fails e and e.message == "That note has been deleted."
  })
}

test "notes that are written at the same time are all saved" {
  play(() => {
    office = Office()
    ann = hire("Ann", office.sales)
    authors = ["Bo", "Cy", "Di"].map(name => hire(name, office.design))
    simulate(only: [], () => {
      _ = tasks.map_index(3, i => authors[i].client.post_call(Server.notes.write(ann.id, "Thanks")))
    })

    expect ann.wall().map(card => card.author.name).sorted() == ["Bo", "Cy", "Di"]
  })
}

test "if a note is reworded just as it's deleted, only one of the two happens" {
  play(() => {
    office = Office()
    ann = hire("Ann", office.sales)
    ann.thank(hire("Bo", office.design))
    card = ann.wall()[0]
    replies = simulate(only: [], () => tasks.map_index(2, i => {
      if i == 0 {
        ann.client.post_call(rewording(card, "Reworded"))
      } else {
        ann.client.post_call(deleting(card))
      }
    }))

    expect replies.count(reply => reply.status() == 200) == 1
    expect ann.wall().map(it => Text(it.text)).join(",")
      == if replies[0].status() == 200 { "Reworded" } else { "" }
  })
}

test "a note is saved once, even if the server crashes or its disk fails" {
  set_time_limit(2m)
  play(() => {
    office = Office()
    (ann, bo) = (hire("Ann", office.sales), hire("Bo", office.design))
    same_call = ann.client.with_header("idempotency-key", "first-note")
    _ = simulate(() => same_call.post_call(Server.notes.write(bo.id, "Thanks")))
    _ = same_call.send(Server.notes.write(bo.id, "Thanks"))
    expect bo.wall().size == 1
  })
}
