// Breaks each rule about notes on purpose, in the sample of ../state.tests.

test "nobody thanks themselves" {
  credit = Credit { ..ann_to_bo.credit, recipient_id: "ann", recipient_team: "sales" }
  expect not is_allowed("ann", db => db.notes.put("new", Note { ..ann_to_bo, credit }))
}

test "only its author writes, edits or deletes a note" {
  user = each("ann", "bo", "boss")
  reworded = Note { ..ann_to_bo, text: "Many thanks" }
  expect is_allowed(user, db => db.notes.put(each("new", "recent"), reworded)) == (user == "ann")
  expect is_allowed(user, db => db.notes.remove("recent")) == (user == "ann")
}

test "a note's teams, time and month can't be made up, or changed afterward" {
  false_note = each(
    Note { ..ann_to_bo, credit: Credit { ..ann_to_bo.credit, author_team: "empty" } },
    Note { ..ann_to_bo, credit: Credit { ..ann_to_bo.credit, recipient_team: "empty" } },
    Note { ..ann_to_bo, credit: Credit { ..ann_to_bo.credit, recipient_id: "stranger" } },
    Note { ..ann_to_bo, written_at: Moment.epoch() + 1h },
    Note { ..ann_to_bo, month: last_month },
  )
  expect not is_allowed("ann", db => db.notes.put(each("new", "recent"), false_note))
}

test "no new note takes its author over the limit" {
  added = each(48, 49)  // The sample has two of Ann's.
  expect is_allowed("ann", db => {
    for n in 0..added { db.notes.put("{n}", ann_to_bo) }
  }) == (added == 48)
}

test "a finished month's note can be reworded, but not deleted" {
  reworded = Note { ..ann_to_bo, month: last_month, text: "Many thanks" }
  expect is_allowed("ann", db => db.notes.put("old", reworded))
  expect not is_allowed("ann", db => db.notes.remove("old"))
}
