// Breaks each rule about what a month leaves out on purpose, in the sample of ../state.tests.

test "an unfinished month leaves out just its hidden notes" {
  (hides, leaves_out) = (each(false, true), each(false, true))
  expect is_allowed("boss", db => {
    if hides { db.hidings.put("recent", by_boss) }
    if leaves_out { db.left_out.put("recent", ()) }
  }) == (hides == leaves_out)

  expect is_allowed("boss", db => {
    if not hides { db.hidings.remove("hidden lately") }
    if not leaves_out { db.left_out.remove("hidden lately") }
  }) == (hides == leaves_out)
}

test "a finished month keeps the notes that it counted" {
  expect not is_allowed("boss", db => {
    db.hidings.put("old", by_boss)
    db.left_out.put("old", ())
  })

  expect not is_allowed("boss", db => {
    db.hidings.remove("cy's hidden")
    db.left_out.remove("cy's hidden")
  })
}
