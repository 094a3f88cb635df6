// What a customer says about a bottle, to steer it toward the color that they want.
import ./bottle { Bottle, dropper_size }
import ./dye { Amount, Dye, Mix, in_milliliters }
import ./light { Density, Percent, likeness }
import ./order { Order, fair_match, perfect_match }

// One thing to do to a bottle, to bring it nearer the color.
pub type Change = more(Dye) | less(Dye) | more_water | less_water

pub type Advice =
  | no_dye
  | ready
  | short(Int)
  | part_again
  | start_from(Dye)
  | change(Change)
  | not_quite
  | good_start

// A bottle is close from this match up.
const close_match = 80

pub fn advise(order: Order, bottle: Bottle) -> Advice {
  claim (result == :ready) == order.accepts(bottle)
  claim if result == :no_dye { bottle.dyes.total() == 0 }

  // Nobody is told to start again with a bottle that's close, or to take it apart.
  claim if order.match_of(bottle) >= 80 { result is not (:start_from(_) | :part_again) }

  claim (result == :part_again) == is_worth_parting(order, bottle)

  // Nobody is sent the wrong way: some amount of the change that's named raises the match.
  claim match result {
    :change(change) => helps(change, order, bottle)
    :short(amount) => 0 < amount <= bottle.room()
      and bottle.volume() + amount == order.quantity()
      and order.match_of(bottle) >= 90
    :not_quite => 80 <= order.match_of(bottle) < 90
    :good_start => order.match_of(bottle) < 80
    else => true
  }

  if is_worth_parting(order, bottle) { return :part_again }
  if order.accepts(bottle) { return :ready }
  if bottle.dyes.total() == 0 { return :no_dye }
  if order.match_of(bottle) >= fair_match { return :short(order.quantity() - bottle.volume()) }

  if not is_promising(order, bottle) and not is_promising(order, bottle.with_water(0)) {
    return :start_from(order.shade().dyes.dyes()[0])
  }

  if best_change(order, bottle) is some(change) { return :change(change) }
  if order.match_of(bottle) >= close_match { :not_quite } else { :good_start }
}

// Whether it's a poor match that has all that the order needs, and much that it doesn't.
fn is_worth_parting(order: Order, bottle: Bottle) -> Bool {
  spec asked = order.shade().dyes
  spec strays = Dye.all.sum(dye => if asked.amount(dye) == 0 { bottle.dyes.amount(dye) } else { 0 })
  claim result
    == (order.match_of(bottle) < 80
      and order.match_of(bottle.with_water(0)) < 80
      and has_enough_for(order, bottle.dyes)
      and 4 * strays >= bottle.dyes.total())

  (recipe, dyes) = (order.shade().dyes, bottle.dyes)
  unwanted = Mix.by(dye => if recipe.amount(dye) > 0 { 0 } else { dyes.amount(dye) }).total()
  order.match_of(bottle) < close_match
    and order.match_of(bottle.with_water(0)) < close_match
    and has_enough_for(order, dyes)
    and unwanted * 4 >= dyes.total()
}

// Whether there's enough of each dye in the recipe to make the quantity that's ordered.
fn has_enough_for(order: Order, dyes: Mix) -> Bool {
  spec asked = order.shade()
  claim result == every dye: Dye {
    dyes.amount(dye) * (asked.dyes.total() + asked.water)
      >= order.quantity() * asked.dyes.amount(dye)
  }

  shade = order.shade()
  parts = shade.dyes.total() + shade.water
  Dye.all.all(dye => dyes.amount(dye) * parts >= order.quantity() * shade.dyes.amount(dye))
}

// Whether the bottle is close, or else its main dye is in the recipe and one change gets it close.
fn is_promising(order: Order, bottle: Bottle) -> Bool {
  order.match_of(bottle) >= close_match
    or (order.shade().dyes.amount(bottle.dyes.dyes()[0]) > 0
      and best_change(order, bottle, at_least: close_match) is not none)
}

// Nobody is told to start again, or to part a bottle again, because of the water in their bottle.
pub proof fn water_spoils_nothing(order: Order, bottle: Bottle) {
  claim if advise(order, bottle) is :start_from(_) {
    advise(order, bottle.with_water(0)) is :start_from(_)
  }

  claim if advise(order, bottle) == :part_again {
    advise(order, bottle.with_water(0)) == :part_again
  }
}

spec fn helps(change: Change, order: Order, bottle: Bottle) -> Bool {
  any dyes: Mix {
    any water: Amount { is_improved(change, order, bottle, dyes, water) }
  }
}

// Whether these dyes and water differ from the bottle's by just this change, and match better.
spec fn is_improved(
  change: Change,
  order: Order,
  bottle: Bottle,
  dyes: Mix,
  water: Amount,
) -> Bool {
  had = bottle.dyes
  is_that_change = match change {
    :more(dye) => water == bottle.water
      and dyes.amount(dye) >= had.amount(dye)
      and differ_only_in(dye, dyes, had)
    :less(dye) => water == bottle.water
      and dyes.amount(dye) <= had.amount(dye)
      and differ_only_in(dye, dyes, had)
    :more_water => dyes == had and water >= bottle.water
    :less_water => dyes == had and water <= bottle.water
  }

  is_that_change and match_of_blend(order, dyes, water) > order.match_of(bottle)
}

spec fn differ_only_in(dye: Dye, first: Mix, second: Mix) -> Bool {
  every other: Dye { other == dye or first.amount(other) == second.amount(other) }
}

// Tries each change in several sizes, and picks the one that comes closest.
fn best_change(order: Order, bottle: Bottle, at_least: Percent = 0) -> Change? {
  claim if result is some(change) { helps(change, order, bottle) }

  var changes: List<Change> = [:less_water, :more_water]
  for dye in Dye.all {
    is_wanted = order.shade().dyes.amount(dye) > 0
    changes.push(if is_wanted { :more(dye) } else { :less(dye) })
  }

  var best: Change? = none, best_match = max(at_least - 1, order.match_of(bottle))
  for change in changes {
    for percent in [10, 25, 50, 75, 100, 200, 300] {
      invariant best_match >= order.match_of(bottle)

      // So a change is only ever kept if it beats the bottle as it is.
      invariant if best is some(found) { helps(found, order, bottle) }

      (dyes, water) = change.applied_to(bottle, percent)
      closeness = match_of_blend(order, dyes, water)
      prove if closeness > best_match { is_improved(change, order, bottle, dyes, water) }
      if dyes.total() > 0 and closeness > best_match { (best, best_match) = (change, closeness) }
    }
  }

  best
}

// The match that a bottle of these would get, if it were large enough.
fn match_of_blend(order: Order, dyes: Mix, water: Int) -> Percent {
  likeness(Density.of_solution(dyes, dyes.total() + water).color(), order.color())
}

pub proof fn a_blend_is_judged_as_a_bottle_is(order: Order, bottle: Bottle) {
  claim match_of_blend(order, bottle.dyes, bottle.water) == order.match_of(bottle)
}

// The dyes and the water that the change would leave, whether or not they'd fit in a bottle.
fn Change.applied_to(self, bottle: Bottle, percent: Int) -> (Mix, Int) {
  Bottle { dyes, water } = bottle
  extra = dyes.total() * percent / 100
  kept = max(100 - percent, 0)
  match self {
    :more(dye) => (dyes.with_amount(dye, dyes.amount(dye) + extra), water)
    :less(dye) => (dyes.with_amount(dye, dyes.amount(dye) * kept / 100), water)
    :more_water => (dyes, water + extra)
    :less_water => (dyes, water * kept / 100)
  }
}

pub fn Advice.sentence(self, order: Order, bottle: Bottle) -> Text {
  claim result.starts_with("Not close") == (self is :start_from(_))

  // Nobody is told to add what there's no room for, or to make room that they don't need.
  claim result.contains("Drip some out")
    == (self is :change(:more(_) | :more_water) and bottle.room() < 500)

  match self {
    :no_dye => "Soak a cutting to compare it."
    :ready => if order.match_of(bottle) >= perfect_match {
      "That's the very color!"
    } else {
      "That will do nicely."
    }
    // It's rounded up, so that adding this much is always enough.
    :short(amount) => "Good, but {in_milliliters(amount + 99)} short."
    :part_again => "It's all in there. Part it again."
    :start_from(dye) => "Not close. Start from {dye.name}."
    :change(change) => change.sentence(bottle)
    :not_quite => "Close, but not quite."
    :good_start => "A good start, but not there yet."
  }
}

fn Change.sentence(self, bottle: Bottle) -> Text {
  // Without room for even one drip, some has to go before anything is added.
  is_full = bottle.room() < dropper_size
  match self {
    :more(dye) if is_full => "It needs more {dye.name}. Drip some out first."
    :more(dye) => "It needs more {dye.name}."
    :less(dye) => "There's too much {dye.name}."
    :more_water if is_full => "Too strong. Drip some out, then add water."
    :more_water => "Too strong. Add water."
    :less_water => "Too pale. Use less water."
  }
}
