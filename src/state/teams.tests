// Breaks each rule about teams on purpose, in the sample of ../state.tests.

test "only a manager changes the teams" {
  expect is_allowed("boss", db => db.teams.put("new", Team { ..sales, name: "Us" }))
  expect not is_allowed("ann", db => db.teams.put(each("new", "sales"), Team {
    ..sales,
    name: "Us",
  }))
}

test "a team is never erased" {
  expect not is_allowed("boss", db => db.teams.remove("sales"))
}

test "only a manager changes who is on a team" {
  person = each("ann", "stranger")
  expect is_allowed("boss", db => db.seats.put(person, seat_on("design")))
  expect not is_allowed(person, db => db.seats.put(person, seat_on("design")))
  expect is_allowed("boss", db => db.unseat("bo"))
  expect not is_allowed(person, db => db.unseat("bo"))
}

test "the time when someone was first let in is kept" {
  later = Seat { team_id: "design", since: Moment.epoch() + 1h }
  expect not is_allowed("boss", db => db.seats.put(each("ann", "stranger"), later))
  expect not is_allowed("boss", db => db.seats.remove("bo"))
  expect is_allowed("boss", db => db.seats.put("cy", Seat { ..later, since: Moment.epoch() - 24h }))
  expect not is_allowed("boss", db => db.seats.put("cy", seat_on("design")))
  expect not is_allowed("boss", db => db.away.remove("cy"))
  expect not is_allowed("boss", db => db.away.put(each("cy", "stranger"), Moment.epoch()))
}

test "no two open teams have the same name" {
  id = each("new", "design")
  expect not is_allowed("boss", db => db.teams.put(id, Team { ..sales, name: " SALES " }))
  expect is_allowed("boss", db => db.teams.put(id, Team { ..sales, name: closed_team.name }))
  expect not is_allowed("boss", db => db.teams.put("closed", sales))
}

test "nobody is on a closed team" {
  expect is_allowed("boss", db => db.teams.put("empty", closed_team))
  expect not is_allowed("boss", db => db.teams.put("sales", closed_team))
  expect not is_allowed("boss", db => db.seats.put("ann", seat_on(each("closed", "unknown"))))
}
