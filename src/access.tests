import calls { Edit }
import server/access_test { Customer }
import server/scenarios { Reply, TestClient, anonymous }
import server/two_worlds
import ./colleagues
import ./helpers/accounts { id_of, invited, joined, signed_in }
import ./helpers/office { Cast, Office, Worker, add_team, hire, march, pass_days }
import ./helpers/requests {
  deleting, hidden_notes, hiding_of, open_reports, reporting, restoring, rewording,
}
import ./main { play }
import ./notes
import ./people
import ./place_notes
import ./reports
import ./teams
import ./time_zone
import ./wall { Card, Filter }

// This fails if a user can see or change what's another's, or use what's only for staff. It finds
// each export by itself. If the app is meant to share something, list that here.
test "each route keeps users apart" with scenarios {
  set_time_limit(5m)
  access_test.run(play, set_up_users, [
    :shared("/_calls/account/join"),
    :shared("/_calls/reset/*"),
    :shared("/_calls/teams/list"),
    :shared("/_calls/colleagues/*"),
    :shared("/_calls/ranking/*"),
    :shared("/_calls/place_notes/*"),
    :shared("/_calls/flows/*"),
    :shared("/_calls/wall/*"),
    :shared("/_calls/notes/write"),
    :shared("/_calls/reports/add"),
  ])
}

// The test above lets a `:shared` route send anything. This one plays a scene twice, changing only
// a secret, and fails if any route then sends an outsider something different. Copy it for each
// thing that the app hides, as the tests below do for hidden notes and for reports.
test "only a manager can tell what a colleague's email address is" with scenarios {
  set_time_limit(5m)
  two_worlds.run(play, worlds => {
    (admin, (bo, _)) = (signed_in("admin"), invited("bo"))
    _ = worlds.secretly_either(
      owner: admin,
      outsiders: [bo, anonymous()],
      () => admin.post_call(Server.people.invite("Ann", "ann@example.com", :colleague)),
      () => admin.post_call(Server.people.invite("Ann", "amy@example.com", :colleague)),
    )

    for outsider in [copy bo, anonymous()] { try_changing_zone(outsider) }
  })
}

// `two_worlds` can't make up this call by itself.
fn try_changing_zone(outsider: TestClient) {
  _ = outsider.post_call(Server.time_zone.change(Edit.of("UTC", "Asia/Tokyo")))
}

// In the test above, Bo is on no team, and so is refused nearly everything.
test "a colleague can't tell the email address of a teammate whom they've thanked" with scenarios {
  set_time_limit(5m)
  two_worlds.run(play, worlds => {
    office = Office()
    (admin, bo) = (office.admin, hire("Bo", office.sales))
    _ = worlds.secretly_either(
      owner: admin,
      outsiders: [copy bo.client],
      () => admin.post_call(
        Server.people.invite("Ann", "ann@example.com", :colleague, office.sales)
      ),
      () => admin.post_call(
        Server.people.invite("Ann", "amy@example.com", :colleague, office.sales)
      ),
    )

    [ann] =
      (bo.client.send(Server.colleagues.thankable()) else []) else panic("he has one teammate")
    _ = bo.client.send(Server.notes.write(ann.id, "Thanks"))
    try_changing_zone(bo.client)
  })
}

test "a colleague can't tell who is waiting for a team" with scenarios {
  set_time_limit(5m)
  two_worlds.run(play, worlds => {
    office = Office()
    (admin, bo) = (office.admin, hire("Bo", office.sales))
    _ = worlds.secretly_either(
      owner: admin,
      outsiders: [copy bo.client],
      () => admin.post_call(Server.people.invite("Ann", "new@example.com", :colleague)),
      () => admin.post_call(Server.people.invite("Amy", "new@example.com", :colleague)),
    )

    bo.thank(hire("Cy", office.design))
    _ = bo.client.post_call(Server.notes.write(id_of(admin, "new"), "Thanks"))
    _ = bo.client.post_call(Server.place_notes.page(id_of(admin, "new"), march))
    try_changing_zone(bo.client)
  })
}

test "nobody outside the office can tell that a note was written" with scenarios {
  set_time_limit(5m)
  two_worlds.run(play, worlds => {
    (office, stranger) = (Office(), joined("mal"))
    (ann, bo) = (hire("Ann", office.sales), hire("Bo", office.design))
    _ = worlds.secretly(
      owner: ann.client,
      outsiders: [stranger, anonymous()],
      () => ann.client.post_call(Server.notes.write(bo.id, "Thanks")),
    )
  })
}

test "no colleague but its author can tell what a hidden note says" with scenarios {
  set_time_limit(5m)
  two_worlds.run(play, worlds => {
    Cast { ann, bo, cy, mo, .. } = Cast()
    ann.thank(bo, "Thanks")
    card = ann.wall()[0]
    _ = worlds.secretly_either(
      owner: ann.client,
      outsiders: [copy bo.client, copy cy.client],
      () => reword_and_hide(ann, mo, card, "Thanks for nothing"),
      () => reword_and_hide(ann, mo, card, "No thanks to you"),
    )

    // A right guess mustn't get another answer than a wrong one.
    guess = Card { ..card, text: "Thanks for nothing" }
    for outsider in [copy bo.client, copy cy.client] {
      _ = outsider.post_call(Server.wall.page(Filter { search: guess.text }))
      _ = outsider.post_call(rewording(guess, "Mine"))
      _ = outsider.post_call(deleting(guess))
      _ = outsider.post_call(reporting(guess))
      _ = outsider.post_call(hiding_of(guess))
      try_changing_zone(outsider)
    }
  })
}

test "no colleague but its author can tell what a note says that was hidden after its month"
    with scenarios {
  set_time_limit(5m)
  two_worlds.run(play, worlds => {
    var cast = Cast()
    cast.ann.thank(cast.bo, "Thanks")
    pass_days(edit cast, 31)
    (card, outsider) = (cast.ann.wall()[0], copy cast.bo.client)
    _ = worlds.secretly_either(
      owner: cast.ann.client,
      outsiders: [copy outsider],
      () => reword_and_hide(cast.ann, cast.mo, card, "Thanks for nothing"),
      () => reword_and_hide(cast.ann, cast.mo, card, "No thanks to you"),
    )

    expect outsider.send(Server.place_notes.page(cast.bo.id, march)).entries.size == 1
    try_changing_zone(outsider)
  })
}

fn reword_and_hide(author: Worker, manager: Worker, card: Card, text: Str) -> Reply {
  _ = author.client.send(rewording(card, text))
  manager.client.post_call(hiding_of(Card { ..card, text }))
}

test "neither a colleague nor the manager who wrote a note can tell who reported it"
    with scenarios {
  set_time_limit(5m)
  two_worlds.run(play, worlds => {
    Cast { office, ann, bo, cy, mo } = Cast()
    office.admin.send(Server.teams.move(mo.id, none, office.sales))
    mo.thank(bo)
    card = mo.wall()[0]
    _ = worlds.secretly_either(
      owner: office.admin,
      outsiders: [copy mo.client, copy ann.client],
      () => bo.client.post_call(reporting(card)),
      () => cy.client.post_call(reporting(card)),
    )

    for outsider in [copy mo.client, copy ann.client] {
      _ = outsider.post_call(Server.people.withdraw(bo.id))
      _ = outsider.post_call(Server.place_notes.page(bo.id, march))
      try_changing_zone(outsider)
    }
  })
}

// List what a lower role may use after `except`, so that a route that's added later is refused too.
const only_for_admins = """
  /_calls/people/* except /_calls/people/list /_calls/people/invite /_calls/people/withdraw
  /_calls/people/set_disabled /_calls/people/rename /_calls/people/waiting_count
  /_calls/people/resend
  """

const only_for_the_office =
  "/_calls/* except /_calls/account/* /_calls/reset/* /_calls/session /_calls/sign_out"

// This is called for each of two users, on one server. If the test can't make an export work, it
// prints a line to add here, and a release waits for that.
fn set_up_users(name: Str) -> Customer {
  (stranger, signed_out, admin) = (joined("new-{name}"), joined("old-{name}"), signed_in("admin"))
  expect signed_out.post("/_calls/sign_out", "").status() == 204
  ((clerk, _), (leaver, leaver_id)) =
    (invited("clerk-{name}", :manager), invited("left-{name}", :manager))
  team_id = add_team(admin, name)
  user = hire(name, team_id)
  _ = admin.send(Server.time_zone.change(Edit.of("UTC", "UTC")))
  admin.send(Server.teams.move(user.id, team_id, team_id))
  friend = hire("friend-{name}", team_id)
  for _ in 0..4 { user.thank(friend) }
  user.client.send(deleting(user.wall()[0]))
  for _ in 0..2 { admin.send(hiding_of(user.wall()[0])) }
  admin.send(restoring(hidden_notes(admin)[0]))
  for _ in 0..2 { friend.thank(user) }
  for card in user.wall()[..2] { user.client.send(reporting(card)) }
  admin.send(Server.reports.dismiss(open_reports(admin)[0].id))
  Customer {
    people: [user.client],
    staff: [copy admin, copy clerk],  // They may see every user's data.
    staff_only: [
      "/_calls/hiding/*",
      "/_calls/overlooked/*",
      "/_calls/people/*",
      "/_calls/reports/* except /_calls/reports/add",
      "/_calls/teams/* except /_calls/teams/list",
      "/_calls/time_zone/*",
    ],
    refused: [
      (signed_out, "/_calls/account/me"),
      (stranger, only_for_the_office),
      (clerk, only_for_admins),
    ],
    leavers: [(leaver, admin.new_call(Server.people.set_disabled(leaver_id, true)))],
  }
}
