import ./strip { Span }

test "a player with nothing to cut is told how to get another strip" {
  var workshop = Workshop(1)
  expect guidance(workshop, Bottle {}).starts_with("Choose an ink from the shelf")
  workshop.hang(0, 0, :water)
  expect guidance(workshop, Bottle {}).starts_with("Black ink is several dyes")
  workshop.discard_cutting(workshop.cut(0, Span { low: 0, high: 100 }))
  expect guidance(workshop, Bottle {}).starts_with("Throw away a spent strip")
}
