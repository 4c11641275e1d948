fn moment(text: Str) -> Moment { time.parse(text) else panic("not a time") }

test "a month ends at the office's own midnight" {
  tokyo = Calendar { zone: "Asia/Tokyo" }
  expect "{tokyo.month_at(moment("2027-12-31T14:59:59Z"))}" == "2027-12"
  expect "{tokyo.month_at(moment("2027-12-31T15:00:00Z"))}" == "2028-01"
}

test "a month is finished once the next has begun in the office" {
  (tokyo, now) = (Calendar { zone: "Asia/Tokyo" }, moment("2027-03-31T15:00:00Z"))
  stages = [3, 4, 5].map(month => tokyo.stage_of(YearMonth { year: 2027, month }, now))
  expect stages == [:finished, :current, :to_come]
}

test "moving west doesn't reopen a month that has finished" {
  now = moment("2027-04-01T02:00:00Z")
  moved = Calendar {}.moved_to("America/Denver", now) else panic("that's a zone")
  expect "{moved.month_at(now)}" == "2027-04"
  expect "{moved.month_at(moment("2027-05-01T02:00:00Z"))}" == "2027-04"
  expect "{moved.month_at(moment("2027-05-01T06:00:00Z"))}" == "2027-05"
}

expect Calendar {}.moved_to("Mars/Olympus", Moment.epoch()) is none

// A zone that set its clocks back at 00:01, as Newfoundland once did, could reopen a month. Dates
// and weekdays repeat after 28 years.
test "no zone's change of clocks goes back into a finished month" {
  set_time_limit(2m)
  end = moment("2056-01-01T00:00:00Z")
  for name in tzdata.names() {
    zone = tzdata.load(name) else panic("that's a zone")
    calendar = Calendar { zone: name }
    var at = moment("2027-01-01T00:00:00Z")
    while zone.next_change(at) is some(change) and change < end {
      expect calendar.month_at(change) >= calendar.month_at(change - 1ms)
      at = change
    }
  }
}
