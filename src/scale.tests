// These call the queries directly, at sizes where work that grows with the square of its input runs
// out of time. Work that's in step with its input takes a second or two.
import server/backend { fake_user }
import ./colleagues
import ./flows
import ./place_notes
import ./ranking
import ./state { all_left_out, large_office, thanked_by_all }
import ./wall { Filter }

const now = Moment.epoch()

test "the longest search that fits in a request is answered" {
  filter = Filter { search: "é".repeat(990_000) }
  expect wall.page(fake_user("0"), large_office(300, 10), now, filter).cards.is_empty()
}

test "no text that's sent to the wall is read again for each note" {
  long = "{each("a", "É", " ", "\u{301}").repeat(990_000)}?"
  (filter, before) = each(
    (Filter { search: long }, Text("")),
    (Filter { recipient_id: long }, Text("")),
    (Filter { team_id: long }, Text("")),
    (Filter { search: "nowhere" }, copy long),
  )
  expect wall.page(fake_user("0"), large_office(2000, 10), now, filter, before).cards.is_empty()
}

test "a very large office is ranked" {
  rows = ranking.for_month(fake_user("0"), large_office(60_000, 2), now).rows
  expect rows.size == 60_000 and rows.all(row => row.place == 1 and row.other_teams.size == 2)
}

test "the form for thanks, the diagram and a colleague's page keep up with a very large office" {
  (user, db) = (fake_user("0"), large_office(60_000, 2))
  expect colleagues.thankable(user, db)?.size == 59_999
  expect flows.for_month(user, db, now).flows.sum(flow => flow.count) == 120_000
  expect wall.page(user, db, now, Filter { recipient_id: "1" }).cards.size == 2
  expect colleagues.profile(user, db, "1").results.map(it => it.people_count) == [2]
}

test "a month that left out all of a very large office's notes counts and marks them" {
  (user, db, later) = (fake_user("0"), all_left_out(60_000, 2), now + 24h * 31)
  found = ranking.for_month(user, db, later, db.calendar.month_at(now))
  expect found.rows.is_empty() and found.left_out_count == 120_000
  expect wall.page(user, db, later, Filter {}).cards.count(it => it.is_uncounted) == 24
}

test "the notes are listed for someone whom all of a very large office has thanked" {
  (user, db) = (fake_user("0"), thanked_by_all(60_000))
  month = db.calendar.month_at(now)
  first = place_notes.page(user, db, now, "0", month)
  expect first.entries.size == 24 and first.entries.all(it => it.is_new_team)
  last = place_notes.page(user, db, now, "0", month, "000059990")
  expect last.entries.size == 9 and not last.entries.any(it => it.is_new_team) and last.next is none

  long = "9".repeat(990_000)
  expect place_notes.page(user, db, now, "0", month, long).entries.is_empty()
  expect place_notes.page(user, db, now, long, month).entries.is_empty()
}
