// Breaks each rule about names on purpose, in the sample of ../state.tests.

test "after someone joins, only a manager sets their name" {
  expect is_allowed(each("ann", "boss"), db => db.names.put("ann", "Ann"))
  expect not is_allowed("bo", db => db.names.put("ann", "Ann"))
  expect is_allowed("boss", db => db.names.put("bo", "Ann"))
  expect not is_allowed("bo", db => db.names.put("bo", "Ann"))
}

test "a name is never erased" {
  expect not is_allowed(each("bo", "boss"), db => db.names.remove("bo"))
}
