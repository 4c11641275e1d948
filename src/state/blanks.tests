// Breaks the rule about blanks on purpose, in the sample of ../state.tests.

test "no note or name is made blank" {
  text = each("Words", "\u{200b}")
  is_right = text == "Words"
  for id in ["new", "recent"] {
    expect is_allowed("ann", db => db.notes.put(id, Note { ..ann_to_bo, text })) == is_right
  }

  for id in ["new", "bo"] {
    expect is_allowed("boss", db => db.names.put(id, text)) == is_right
  }

  for id in ["new", "sales"] {
    expect is_allowed("boss", db => db.teams.put(id, Team { ..sales, name: text })) == is_right
  }
}
