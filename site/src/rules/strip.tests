fn developed(ink: Ink, solvent: Solvent, seconds: Int) -> Strip {
  var strip = Strip(ink, solvent)
  for _ in 0..seconds * 10 { strip.develop(100) }
  strip
}

fn middle_of(strip: Strip, dye: Dye) -> Int {
  band = strip.grains.filter(grain => grain.dye == dye)
  band.sum(grain => grain.height) / band.size / millimeter
}

test "a fresh spot holds the whole ink on the pencil line" {
  strip = Strip(:walnut, :water)
  expect strip.dyes_between(Span { low: 11, high: 17 })
    == Mix { orange: 8500, crimson: 6000, blue: 3500, soot: 2000 }
}

// Water climbs 64 mm in 20 seconds, and takes about 2 of those seconds to reach the spot. The
// head of the blue band is held back a little, since it can't outrun the water.
test "each dye climbs at its own share of the solvent's speed" {
  strip = developed(:lamp_black, :water, 20)
  expect strip.front == 72 * millimeter
  expect [Dye.soot, :crimson, :yellow, :blue].map(dye => middle_of(strip, dye)) == [14, 33, 48, 64]
}

// The help gives these speeds. Water climbs 64 mm in 20 seconds, and spirit 66 mm in 15.
test "every dye keeps to its listed speed, in both solvents" {
  (solvent, seconds, climb) = each((Solvent.water, 20, 64), (Solvent.spirit, 15, 66))
  dye = each(Dye.all)
  grain = Grain { dye, lean: 0, height: 14 * millimeter }
  var strip = Strip { ink: :raven, solvent, grains: [grain], front: 20 * millimeter }
  for _ in 0..seconds * 10 { strip.develop(100) }
  speed = if solvent == :water { dye.speed_in_water } else { dye.speed_in_spirit }
  expect strip.front == (20 + climb) * millimeter
  expect strip.grains[0].height == grain.height + climb * millimeter * speed / 100
}

test "spirit turns the order of the bands round" {
  strip = developed(:lamp_black, :spirit, 20)
  expect middle_of(strip, :blue) < middle_of(strip, :yellow) < middle_of(strip, :crimson)
}

test "a band is muddy if it's cut early, pure in good time, and muddy again at the top" {
  expect developed(:lamp_black, :water, 4).dyes_between(Span { low: 18, high: 100 }).dyes().size > 1
  expect developed(:lamp_black, :water, 25).dyes_between(Span { low: 68, high: 100 })
    == Mix { blue: 6500 }
  expect developed(:lamp_black, :water, 120).dyes_between(Span { low: 96, high: 100 })
    == Mix { blue: 6500, crimson: 6000, yellow: 5500 }
}

test "a cut stops what's above it, and what's below crowds at the new edge" {
  var strip = developed(:lamp_black, :water, 25)
  above = Span { low: 66, high: 100 }
  expect strip.cut(Span { low: 48, high: 66 }).dyes() == Mix { yellow: 5500 }
  blue = strip.grains.filter(grain => grain.lies_in(above))

  strip.develop(60_000)
  expect strip.grains.filter(grain => grain.lies_in(above)) == blue
  expect strip.dyes_between(Span { low: 44, high: 48 }) == Mix { crimson: 6000 }
}

test "no dye ever hangs in a gap" (ink: Ink, solvent: Solvent, steps: List<(u16, Span)>) {
  var strip = Strip(ink, solvent)
  for (milliseconds, span) in steps {
    expected = strip.dyes_between(span)
    expect strip.cut(span).dyes() == expected
    strip.develop(milliseconds)
    expect strip.gaps.all(gap => strip.dyes_between(gap) == Mix {})
  }
}

test "the two cuts can be made in either order, but not in one place" {
  expect Span.between(60, 40) == Span { low: 40, high: 60 }
  expect Span.between(40, 40) is none
}

test "the paper that's left is whatever no cut has covered" {
  var strip = Strip(:raven, :water)
  for (low, high) in [(80, 100), (30, 40), (35, 50), (36, 38)] { _ = strip.cut(Span { low, high }) }
  expect strip.pieces() == [Span { low: 0, high: 30 }, Span { low: 50, high: 80 }]
}

test "a strip says what stage it's at" {
  var strip = developed(:lamp_black, :water, 20)
  expect strip.stage() == :climbing
  expect developed(:lamp_black, :water, 35).stage() == :crowding
  _ = strip.cut(Span { low: 18, high: 20 })
  expect strip.stage() == :stopped
  _ = strip.cut(Span { low: 20, high: 100 })
  expect strip.stage() == :spent
}

test "dye that's exactly on a cut goes with the paper above it" {
  on_the_line = Grain { dye: :blue, lean: 0, height: 40 * millimeter }
  just_below = Grain { dye: :yellow, lean: 0, height: 40 * millimeter - 1 }
  var strip = Strip { ink: :lamp_black, solvent: :water, grains: [on_the_line, just_below] }
  expect strip.dyes_between(Span { low: 30, high: 40 }) == Mix { yellow: 100 }
  expect strip.cut(Span { low: 40, high: 50 }).grains == [on_the_line]
  expect strip.grains == [just_below]
}

test "the lowest cut is the top, in whichever order the cuts were made" {
  var strip = developed(:lamp_black, :water, 25)
  (crimson, blue) = (Span { low: 36, high: 38 }, Span { low: 78, high: 80 })
  for span in each([crimson, blue], [blue, crimson]) { _ = strip.cut(span) }
  above = Span { low: 38, high: 100 }
  stranded = strip.grains.filter(grain => grain.lies_in(above))
  strip.develop(60_000)
  expect strip.grains.filter(grain => grain.lies_in(above)) == stranded
  expect strip.front == 88 * millimeter
}

test "an odd amount is made of whole grains, and one that holds the rest" {
  (amount, sizes) =
    each((0, List<Int>()), (1, [1]), (100, [100]), (101, [100, 1]), (271, [100, 100, 71]))
  grains = grains_of(Mix { blue: amount })
  expect grains.map(grain => Int(grain.amount)) == sizes and dyes_in(grains) == Mix { blue: amount }
}

test "a second run climbs and spreads just as the same dyes do from a pot" {
  (ink, solvent) = (each(Ink.all), each(Solvent.all))
  var strip = Strip.second_run(Mix.by(dye => ink.recipe.amount(dye) * 100), solvent)
  for _ in 0..200 { strip.develop(100) }
  expect strip == Strip { ..developed(ink, solvent, 20), ink: none }
}
