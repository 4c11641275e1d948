// Breaks each rule about hidden notes on purpose, in the sample of ../state.tests.

test "only a manager who didn't write a note hides or restores it" {
  user = each("ann", "bo", "cy", "boss")
  hiding = Hiding { ..by_boss, manager_id: user }
  expect is_allowed(user, db => db.hidings.put("old", hiding)) == (user == "boss")
  expect is_allowed(user, db => db.hidings.remove("cy's hidden")) == (user == "boss")
  expect not is_allowed(user, db => db.hidings.put(each("boss's", "unknown"), hiding))
  expect not is_allowed(user, db => db.hidings.remove("boss's hidden"))
}

test "a hiding says who, when and why, and stays so" {
  false_hiding = each(
    Hiding { ..by_boss, manager_id: "bo" },
    Hiding { ..by_boss, hidden_at: Moment.epoch() + 1h },
    Hiding { ..by_boss, reason: "\u{200b}" },
  )
  expect not is_allowed("boss", db => db.hidings.put("old", false_hiding))
  expect not is_allowed("boss", db => db.hidings.put("cy's hidden", Hiding { ..by_boss, id: "2" }))
}

test "a hidden note isn't reworded or deleted" {
  id = each("boss's", "boss's hidden")
  expect is_allowed("boss", db => db.reword_note(id, "Sorry")) == (id == "boss's")
  expect not is_allowed("cy", db => db.remove_note("hidden lately"))
}

test "a hidden note has no open report" {
  on_hidden = Report { ..bo_reports, note_id: "cy's hidden", credit: note_by("cy").credit }
  expect not is_allowed("bo", db => db.reports.put("new", on_hidden))
  closes = each(false, true)
  expect is_allowed("boss", db => {
    db.hidings.put("reported", by_boss)
    db.left_out.put("reported", ())
    if closes { db.close_report("on cy's") }
  }) == closes
}
