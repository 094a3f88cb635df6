// What a customer wants, and how they judge a bottle.
import colors { Color }
import json { Json }
import ./bottle { Bottle }
import ./catalog { Shade }
import ./dye { Amount, milliliter }
import ./light { Density, Percent, likeness }

// The matches that earn one, two and three stars. A bottle needs one star to be accepted.
pub const fair_match = 90
pub const fine_match = 95
pub const perfect_match = 98

// Orders are numbered from 0, and an order's number settles everything about it.
pub data Order { key number: Size }
pub Order is Json

// Once every shade has been asked for, the same customers come round again.
pub fn Order.shade(self) -> Shade {
  claim Int(result) == @number % 24

  Shade.all[@number % Shade.all.size]
}

pub fn Order.quantity(self) -> Amount {
  claim result == @shade().milliliters * 1000 + if @number < 24 { 0 } else { 4000 }

  is_repeat = @number >= Shade.all.size
  (@shade().milliliters + if is_repeat { 4 } else { 0 }) * milliliter
}

pub fn Order.color(self) -> Color {
  shade = @shade()
  Density.of_solution(shade.dyes, shade.dyes.total() + shade.water).color()
}

pub fn Order.match_of(self, bottle: Bottle) -> Percent { likeness(bottle.color(), @color()) }

pub fn Order.accepts(self, bottle: Bottle) -> Bool {
  claim result == (bottle.volume() >= @quantity() and @match_of(bottle) >= 90)
  claim if result { not bottle.is_empty() }

  bottle.volume() >= @quantity() and @match_of(bottle) >= fair_match
}

pub fn stars_for(closeness: Percent) -> Int {
  [fair_match, fine_match, perfect_match].count(needed => closeness >= needed)
}

// Each star after the first adds a quarter of the price as a tip.
pub fn Order.payment(self, closeness: Percent) -> Amount {
  spec asked = @shade().price
  claim result
    == asked + if closeness >= 98 { asked / 2 } else if closeness >= 95 { asked / 4 } else { 0 }
  claim @shade().price <= result <= @shade().price * 3 / 2

  price = @shade().price
  price + price * max(stars_for(closeness) - 1, 0) / 4
}
