// These tests break each rule in `State.rules` on purpose. The mutations never do, so nothing else
// would notice if a rule were weakened or removed.

const sales = Team { name: "Sales", color: :teal }
const closed_team = Team { name: "Closed", color: :slate, is_closed: true }

fn seat_on(team_id: Str) -> Seat { Seat { team_id, since: Moment.epoch() } }

fn sample_state() -> State {
  var sample = State {}
  sample.teams.insert("sales", sales)
  sample.teams.insert("design", Team { name: "Design", color: :pink })
  sample.teams.insert("empty", Team { name: "Empty", color: :blue })
  sample.teams.insert("closed", closed_team)
  sample.seats.insert("ann", seat_on("sales"))
  sample.seats.insert("bo", seat_on("design"))
  sample
}

// Returns whether the rules let `user_id` make this edit to the sample. Only "boss" is a manager.
fn is_allowed(user_id: Str, make_edit: fn(edit State)) -> Bool {
  role: Role = if user_id == "boss" { :manager } else { :colleague }
  before = sample_state()
  var after = copy before, tx = saved_state.fake_tx(user_id, Moment.epoch(), role.rank())
  make_edit(edit after)
  saved_state.run_rules(before, after, edit tx)
  tx.broken_rule is none
}

test "only a manager sets someone else's name" {
  expect is_allowed(each("ann", "boss"), db => db.names.put("ann", "Ann"))
  expect not is_allowed("bo", db => db.names.put("ann", "Ann"))
}

test "only a manager changes the teams" {
  expect is_allowed("boss", db => db.teams.put("new", sales))
  expect not is_allowed("ann", db => db.teams.put(each("new", "sales"), Team {
    ..sales,
    name: "Us",
  }))
}

test "a team is never erased" {
  expect not is_allowed("boss", db => db.teams.remove("sales"))
}

test "only a manager changes who is on a team" {
  person = each("ann", "stranger")
  expect is_allowed("boss", db => db.seats.put(person, seat_on("design")))
  expect not is_allowed(person, db => db.seats.put(person, seat_on("design")))
  expect not is_allowed(person, db => db.seats.remove("bo"))
}

test "nobody is on a closed team" {
  expect is_allowed("boss", db => db.teams.put("empty", closed_team))
  expect not is_allowed("boss", db => db.teams.put("sales", closed_team))
  expect not is_allowed("boss", db => db.seats.put("ann", seat_on(each("closed", "unknown"))))
}

test "only a manager sets the time zone" {
  expect is_allowed("boss", db => { db.calendar.zone = "Asia/Tokyo" })
  expect not is_allowed("ann", db => { db.calendar.zone = "Asia/Tokyo" })
}
