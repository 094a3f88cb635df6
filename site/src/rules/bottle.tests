test "a bottle takes dye up to its brim and no further" {
  bottle = Bottle { dyes: Mix { blue: 20_000 }, water: 4000 }
  expect bottle.with_added(Mix { yellow: 6000 })?.dyes == Mix { blue: 20_000, yellow: 6000 }
  expect bottle.with_added(Mix { yellow: 6001 }) is none
  expect bottle.with_water(25_000).water == 10_000
}

test "a dropper takes some of everything" {
  var bottle = Bottle { dyes: Mix { blue: 6000, soot: 200 }, water: 3800 }
  expect bottle.draw_off(500) == Bottle { dyes: Mix { blue: 300, soot: 10 }, water: 190 }
  expect bottle == Bottle { dyes: Mix { blue: 5700, soot: 190 }, water: 3610 }
}

test "a sample is within a few microliters of fair" (bottle: Bottle, volume: u16) {
  var rest = copy bottle
  sample = rest.draw_off(volume)
  for dye in Dye.all {
    fair_share = bottle.dyes.amount(dye) * sample.volume() / max(bottle.volume(), 1)
    expect (sample.dyes.amount(dye) - fair_share).abs() < Dye.all.size
  }
}

test "even a hundredth part of any other dye shows in a bottle's color" (dye: Dye, other: Dye) {
  pure = Mix {}.with_amount(dye, 9900)
  tainted = pure.plus(Mix {}.with_amount(other, 100))
  expect (Bottle { dyes: tainted }.color() == Bottle { dyes: pure }.color()) == (dye == other)
}
