// The limit on how many notes someone writes in 24 hours.
import calls { Edit }
import tasks
import test_tabs
import time
import server/scenarios { checkpoint, kill, move_clock, start }
import ./flows
import ./helpers/office { Office, hire }
import ./helpers/requests { deleting, rewording }
import ./helpers/screens { fill_in_thanks }
import ./main { play }
import ./notes
import ./ranking
import ./roles { Role }
import ./teams
import ./time_zone

with scenarios

const refusal = "You've written 50 notes in the last 24 hours. Try again later."

test "one person can't bury the wall" {
  play(() => {
    office = Office()
    (ann, bo) = (hire("Ann", office.sales), hire("Bo", office.design))
    for _ in 0..50 { ann.thank(bo) }
    expect ann.thank(bo) fails e and e.message == refusal
  })
}

fn set_clock(text: Str) {
  wanted = time.parse(text) else panic("not a time")
  move_clock(Duration.from_ms(wanted.ms() - checkpoint().at))
}

test "a note counts for 24 hours, through a restart and a new month" with test_tabs {
  play(() => {
    set_clock("2027-03-31T08:00:00Z")
    office = Office()
    (ann, bo) = (hire("Ann", office.sales), hire("Bo", office.design))
    set_clock("2027-03-31T09:00:00Z")
    ann.thank(bo)
    set_clock("2027-03-31T10:00:00Z")
    for _ in 0..49 { ann.thank(bo) }
    rows = ann.client.send(Server.ranking.for_month()).rows
    expect rows.map(it => "{it.person.name} {it.other_teams.size} {it.people_count}") == ["Bo 1 1"]

    tab = ann.client.open_tab("/")
    fill_in_thanks(tab, "Bo (Design)", "The slides")
    tab.click("Post thanks")
    expect tab.is_visible(refusal) and tab.value("What did they do?") == "The slides"
    tab.visit("/colleagues/{bo.id}")
    tab.click("Thank Bo")
    tab.type("What did they do?", "The logo")
    tab.click("Post thanks")
    expect tab.is_visible(refusal) and tab.value("What did they do?") == "The logo"
    tab.close()
    bo.thank(ann)

    kill()
    start([])
    set_clock("2027-04-01T08:59:00Z")
    expect ann.thank(bo) fails e and e.message == refusal
    set_clock("2027-04-01T09:00:00Z")
    ann.thank(bo)
    expect ann.thank(bo) fails e and e.message == refusal
  })
}

test "at the limit, only a deletion makes room, and for just one of two notes sent at once" {
  set_time_limit(2m)
  play(() => {
    office = Office()
    (ann, bo) = (hire("Ann", office.sales), hire("Bo", office.design))
    for _ in 0..50 { ann.thank(bo) }
    card = ann.wall()[0]
    _ = ann.client.send(rewording(card, "Reworded"))
    office.admin.send(Server.teams.move(ann.id, office.sales, office.design))
    _ = office.admin.send(Server.time_zone.change(Edit.of("UTC", "Pacific/Honolulu")))
    expect ann.thank(bo) fails e and e.message == refusal

    ann.client.send(deleting(ann.wall()[0]))
    writing = Server.notes.write(bo.id, "Thanks")
    replies = simulate(only: [], () => tasks.map_index(2, _ => ann.client.post_call(writing)))
    expect replies.count(reply => reply.status() == 200) == 1
    expect replies.count(reply => reply.contains(refusal)) == 1
    expect ann.client.send(Server.flows.for_month()).repeat_count == 49
  })
}

test "the limit on notes is the same for every role, whoever is thanked" {
  role = each(Role.colleague, Role.manager, Role.admin)
  play(() => {
    office = Office()
    ann = hire("Ann", office.sales, role)
    (bo, cy) = (hire("Bo", office.design), hire("Cy", office.sales))
    for _ in 0..49 { ann.thank(bo) }
    ann.thank(cy)
    expect ann.thank(cy) fails e and e.message == refusal
  })
}

test "notes from a clock that ran fast don't count until their time comes" {
  play(() => {
    office = Office()
    (ann, bo) = (hire("Ann", office.sales), hire("Bo", office.design))
    move_clock(1h)
    for _ in 0..50 { ann.thank(bo) }
    move_clock(-1h)
    ann.thank(bo)
    move_clock(1h)
    expect ann.thank(bo) fails e and e.message == refusal

    // She's now over the limit, which doesn't stop her from changing a note.
    card = ann.wall()[0]
    _ = ann.client.send(rewording(card, "Reworded"))
    ann.client.send(deleting(ann.wall()[0]))
  })
}
