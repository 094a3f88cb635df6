// A bottle of soaked-out dye, which can be thinned with water and blended with others.
import colors { Color }
import json { Json }
import ./dye { Amount, Dye, Mix, milliliter }
import ./light { Density }

pub const capacity = 30 * milliliter

// How much one drip moves from a bottle to another.
pub const dropper_size = milliliter / 2

pub data Bottle { dyes: Mix = Mix {}, water: Amount = 0 } where dyes.total() + water <= capacity
pub Bottle is Json

// The moves and their claims both measure a bottle by these, so each has a claim of its own.
pub fn Bottle.volume(self) -> Amount {
  claim result == Dye.all.sum(dye => @dyes.amount(dye)) + @water

  @dyes.total() + @water
}

pub fn Bottle.room(self) -> Amount {
  claim @volume() + result == 30_000

  capacity - @volume()
}

pub fn Bottle.is_empty(self) -> Bool {
  claim result == (self == Bottle {})

  @volume() == 0
}

pub fn Bottle.color(self) -> Color { Density.of_solution(@dyes, @volume()).color() }

// It's none if the bottle would overflow.
pub fn Bottle.with_added(self, dyes: Mix, water: Amount = 0) -> Bottle? {
  claim (result is none) == (dyes.total() + water > @room())

  if dyes.total() + water > @room() { return none }
  Bottle { dyes: @dyes.plus(dyes), water: @water + water }
}

// The same dyes with this much water, or with as much as there's room for.
pub fn Bottle.with_water(self, water: Amount) -> Bottle {
  claim result.dyes == @dyes and result.water == min(water, 30_000 - @dyes.total())

  Bottle { dyes: @dyes, water: min(water, capacity - @dyes.total()) }
}

// Draws off a fair sample, so a dropper can't be used to leave the impurities behind.
pub fn Bottle.draw_off(edit self, volume: Amount) -> Bottle {
  claim result.volume() == min(volume, old @volume())
  claim result.water + @water == old @water
  claim every dye: Dye {
    result.dyes.amount(dye) + @dyes.amount(dye) == old @dyes.amount(dye)
  }

  claim every dye: Dye {
    is_fair_share(result.dyes.amount(dye), old @dyes.amount(dye), result.volume(), old @volume())
  }

  var sampler = Sampler { wanted: min(volume, @volume()), left: @volume() }
  drawn = Mix {
    yellow: sampler.share_of(@dyes.yellow),
    orange: sampler.share_of(@dyes.orange),
    crimson: sampler.share_of(@dyes.crimson),
    violet: sampler.share_of(@dyes.violet),
    blue: sampler.share_of(@dyes.blue),
    green: sampler.share_of(@dyes.green),
    soot: sampler.share_of(@dyes.soot),
  }

  kept = Mix.by(dye => @dyes.amount(dye) - drawn.amount(dye))
  self = Bottle { dyes: kept, water: @water - sampler.wanted }
  Bottle { dyes: drawn, water: sampler.wanted }
}

// Whether `share` is within 7 microliters of what `drawn` parts in `whole` of `part` would be.
pub spec fn is_fair_share(share: Int, part: Int, drawn: Int, whole: Int) -> Bool {
  excess(share, part, drawn, whole).abs() <= 7 * whole
}

// How far `share` is over that, times `whole`, so that nothing has to be rounded.
spec fn excess(share: Int, part: Int, drawn: Int, whole: Int) -> Int {
  share * whole - part * drawn
}

// Takes a share of each part of a liquid in turn. What one share loses to rounding is spread over
// those that follow, so together they come to exactly what was wanted.
type Sampler { wanted: Amount, left: Amount } where wanted <= left

fn Sampler.share_of(edit self, part: Amount) -> Amount {
  require part <= @left
  claim result <= part and @left == old @left - part and @wanted == old @wanted - result

  // A share is at most a microliter short, and is over by no more than the earlier ones were short.
  claim every drawn: Amount {
    every whole: Amount {
      owed = excess(old @wanted, old @left, drawn, whole)
      if owed >= 0 { -whole <= excess(result, part, drawn, whole) <= owed }
    }
  }

  if part == 0 { return 0 }
  share = part * @wanted / @left
  prove every drawn: Amount {
    every whole: Amount {
      owed = excess(@wanted, @left, drawn, whole)
      if owed >= 0 { -whole <= excess(share, part, drawn, whole) <= owed }
    }
  } by {
    rounding_is_bounded(share, part, @wanted, @left, drawn, whole)
  }

  self = Sampler { wanted: @wanted - share, left: @left - part }
  share
}

proof fn rounding_is_bounded(
  share: Int,
  part: Int,
  wanted: Int,
  left: Int,
  drawn: Int,
  whole: Int,
) {
  require 0 < part <= left and whole >= 0 and share * left <= part * wanted < (share + 1) * left

  spec owed = excess(wanted, left, drawn, whole)
  spec over = excess(share, part, drawn, whole)
  claim if owed >= 0 { -whole <= over <= owed }

  prove left * over <= part * owed <= left * (over + whole)
}
