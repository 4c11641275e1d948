fn team(id: Str) -> TeamTag { TeamTag { id, name: "Team", color: :teal } }

test "thin bars keep their scale, and leave room for their labels" {
  drawing = arrange([
    Flow { helper: team("a"), helped: team("d"), count: 178 },
    Flow { helper: team("b"), helped: team("d"), count: 1 },
    Flow { helper: team("c"), helped: team("d"), count: 1 },
  ])
  expect drawing.helpers.map(bar => (bar.top, bar.height))
    == [(7.0, 356.0), (396.0, 2.0), (450.0, 2.0)]
  expect drawing.helped.map(bar => (bar.top, bar.height)) == [(59.0, 360.0)]
  expect drawing.height == 478.0
}
