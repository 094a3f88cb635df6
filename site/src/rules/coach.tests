import ./apprentice
import ./dye { Mix }
import ./strip { Span }

test "a player with nothing to cut is told how to get another strip" {
  var workshop = Workshop(1)
  expect guidance(workshop, Bottle {}).starts_with("Choose an ink from the shelf")
  workshop.hang(0, 0, :water)
  expect guidance(workshop, Bottle {}).starts_with("Black ink is several dyes")
  workshop.discard_cutting(workshop.cut(0, Span { low: 0, high: 100 }))
  expect guidance(workshop, Bottle {}).starts_with("Throw away a spent strip")
}

test "a newcomer whose bottle nobody wants is told that it can be parted again, or rinsed" {
  expect guidance(Workshop(1), Bottle { dyes: Mix { blue: 6500, yellow: 5500 } })
    == "Each order says what it makes of your bottle. Part again to unmix it, or rinse it out."
}

test "a tip teaches parting a bottle again" {
  var workshop = apprentice.after_orders(9)
  workshop.hang(2, 0, :water)
  expect guidance(workshop, Bottle {}).contains("Press Part again")
}
