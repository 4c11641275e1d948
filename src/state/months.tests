// Breaks each rule about the calendar on purpose, in the sample of ../state.tests.

test "only a manager sets the time zone" {
  expect is_allowed("boss", db => { db.calendar.zone = "Asia/Tokyo" })
  expect not is_allowed("ann", db => { db.calendar.zone = "Asia/Tokyo" })
}

test "a new calendar starts from the current month" {
  other_month = each(last_month, YearMonth { year: 1970, month: 2 })
  expect is_allowed("boss", db => { db.calendar.zone = "America/Denver" })
  expect not is_allowed("boss", db => {
    db.calendar = Calendar { zone: each("UTC", "America/Denver"), earliest: other_month }
  })

  expect not is_allowed("boss", db => { db.calendar.moved_at = Moment.epoch() + each(-1h, 1h) })
}

test "the zone can't be changed by itself, once the calendar's first month is over" {
  var after = State {}
  var tx = saved_state.fake_tx("boss", Moment.epoch() + 24h * 31, Role.manager.rank())
  after.calendar = Calendar { zone: "America/Denver", moved_at: tx.now }
  saved_state.run_rules(State {}, after, edit tx)
  expect tx.broken_rule is some(rule)
    and "{rule.text()}" == "a new calendar starts from the current month"
}
