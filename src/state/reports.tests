// Breaks each rule about reports on purpose, in the sample of ../state.tests.

test "a report has who, when, why and another's note, and stays so" {
  expect is_allowed("bo", db => db.reports.put("new", bo_reports))
  false_report = each(
    Report { ..bo_reports, reporter_id: "cy" },
    Report { ..bo_reports, reported_at: Moment.epoch() + 1h },
    Report { ..bo_reports, reason: "\u{200b}" },
    Report { ..bo_reports, note_id: "unknown" },
    Report { ..bo_reports, text: "Made up" },
    Report { ..bo_reports, credit: note_by("cy").credit },
  )
  expect not is_allowed("bo", db => db.reports.put("new", false_report))
  expect not is_allowed("ann", db => db.reports.put("new", Report {
    ..bo_reports,
    reporter_id: "ann",
  }))

  expect not is_allowed("boss", db => db.reports.put("on cy's", Report {
    ..bo_reports,
    reporter_id: "boss",
  }))
}

test "a person has one open report on a note" {
  reporter_id = each("ann", "bo")
  again = Report { ..bo_reports, note_id: "reported", credit: note_by("cy").credit, reporter_id }
  expect is_allowed(reporter_id, db => db.reports.put("new", again)) == (reporter_id == "ann")
}

test "no new report takes its sender over the limit" {
  added = each(18, 19)  // The sample has two of Bo's.
  var before = sample_state()
  for n in 0..added { before.notes.put("{n}", ann_to_bo) }
  var after = copy before, tx = saved_state.fake_tx("bo", Moment.epoch(), Role.colleague.rank())
  for n in 0..added {
    after.reports.put("{n}", Report { ..bo_reports, note_id: "{n}" })
  }

  saved_state.run_rules(before, after, edit tx)
  expect (tx.broken_rule is none) == (added == 18)
}

test "only a manager who didn't write a note closes its report" {
  user = each("bo", "cy", "boss")
  expect is_allowed(user, db => db.close_report("on cy's")) == (user == "boss")
  expect not is_allowed(user, db => db.close_report("on boss's"))
}
