import random
import ./bottle { capacity }
import ./catalog { Shade }

fn says(shade: Shade, dyes: Mix, water: Int = 0) -> Text {
  (order, bottle) = (Order { number: Int(shade) }, Bottle { dyes, water })
  advise(order, bottle).sentence(order, bottle)
}

expect says(:kingfisher, Mix {}, water: 5000) == "Soak a cutting to compare it."
expect says(:kingfisher, Mix { blue: 4000 }) == "That's the very color!"
expect says(:kingfisher, Mix { blue: 4000, yellow: 200 }) == "That will do nicely."
expect says(:kingfisher, Mix { blue: 2950 }) == "Good, but 1.1 ml short."
expect says(:kingfisher, Mix { blue: 4000, yellow: 1500 }) == "There's too much yellow."
expect says(:kingfisher, Mix { blue: 4000 }, water: 4000) == "Too pale. Use less water."
expect says(:buttercup, Mix { blue: 4000 }) == "Not close. Start from yellow."
expect says(:raspberry, Mix { yellow: 4000 }) == "Not close. Start from crimson."
expect says(:meadow, Mix { blue: 4000 }) == "It needs more yellow."
expect says(:meadow, Mix { blue: 1000, yellow: 6000 }) == "It needs more blue."
expect says(:rose, Mix { crimson: 4000 }) == "Too strong. Add water."

// This is a near miss, at 87%, whose main dye isn't in the order's recipe.
expect says(:meadow, Mix { green: 8000 }) == "It needs more yellow."

// This one is at 89%, and no change that the customer thinks of does better.
expect says(:coral, Mix { orange: 3000, crimson: 300 }) == "Close, but not quite."

// This trace of blue is too faint to see, even with four times as much, or a quarter of the water.
expect says(:sky, Mix { blue: 7 }, water: 23_000) == "A good start, but not there yet."

// Blue by itself is not close to Mint, so it's only spared while the water makes it close.
expect [0, 15_000, 25_000].map(water => says(:mint, Mix { blue: 3000 }, water: water))
  == ["Not close. Start from green.", "It needs more green.", "Not close. Start from green."]

test "nobody is told to take out what isn't there" {
  order = Order { number: each(0..24) }
  dyes = order.shade().dyes.plus(Mix {}.with_amount(each(Dye.green, Dye.soot), each(0, 1)))
  bottle = Bottle { dyes: Mix.by(dye => dyes.amount(dye) * 100), water: each(0, 2000) }
  advice = advise(order, bottle)
  if advice is :less(dye) { expect bottle.dyes.amount(dye) > 0 }
  if advice is :less_water { expect bottle.water > 0 }
}

// Dyes blended at random, with no regard to any recipe.
fn any_blend(edit rng: random.Rng) -> Mix {
  var dyes = Mix {}
  for _ in 0..=rng.below(4) {
    dyes = dyes.with_amount(Dye.all[rng.below(Dye.all.size)], 100 + 100 * rng.below(70))
  }

  dyes
}

// Tries blends until some order is at 80% to 89%.
fn near_miss(seed: u32) -> (Order, Bottle) {
  var rng = random.new(seed)
  loop {
    dyes = any_blend(edit rng)
    water = rng.below(2) * rng.below(capacity - dyes.total())
    (order, bottle) = (Order { number: rng.below(Shade.all.size) }, Bottle { dyes, water })
    if 80 <= order.match_of(bottle) <= 89 { return (order, bottle) }
  }
}

// Whether doing as the words say raises the match, in any amount. Only the proportions matter,
// since a player can make room by dripping some of a bottle into another.
fn is_helpful(words: Str, order: Order, bottle: Bottle) -> Bool {
  for amount in 10..=3 * capacity by 10 {
    var dyes = bottle.dyes, water = bottle.water
    if words == "Too strong. Add water." { water += amount }
    if words == "Too pale. Use less water." { water = max(water - amount, 0) }
    for dye in Dye.all {
      had = dyes.amount(dye)
      if words == "It needs more {dye.name}." { dyes = dyes.with_amount(dye, had + amount) }
      if words == "There's too much {dye.name}." {
        dyes = dyes.with_amount(dye, max(had - amount, 0))
      }
    }

    color = Density.of_solution(dyes, dyes.total() + water).color()
    if likeness(color, order.color()) > order.match_of(bottle) { return true }
  }

  false
}

test "a near miss with none of the recipe's dye is given a change that helps" {
  order = Order { number: Int(Shade.marigold) }
  bottle = Bottle { dyes: Mix { yellow: 5500, crimson: 1000 } }
  words = advise(order, bottle).sentence(order, bottle)
  expect order.match_of(bottle) == 81
  expect words == "There's too much yellow." and is_helpful(words, order, bottle)
}

test "only a match below 80% is told to start again" {
  order = Order { number: Int(Shade.marigold) }
  bottles = List.filled_by(200, step => Bottle { dyes: Mix { yellow: 9000, crimson: step * 10 } })
  expect [79, 80].all(edge => bottles.any(bottle => order.match_of(bottle) == edge))
  for bottle in bottles {
    expect (advise(order, bottle) == :start_from(:orange)) == (order.match_of(bottle) < 80)
  }
}

test "a near miss is given a change that helps, or else is called close" (seed: u32) {
  (order, bottle) = near_miss(seed)
  words = advise(order, bottle).sentence(order, bottle)
  expect words == "Close, but not quite." or is_helpful(words, order, bottle)
}

// A customer who never named a change would pass the test above.
test "at least 99 near misses in 100 are given a change, which keeps to the recipe" {
  var unhelped = 0
  for seed in 0..500 {
    (order, bottle) = near_miss(u32(seed))
    recipe = order.shade().dyes
    advice = advise(order, bottle)
    if advice is :more(dye) { expect recipe.amount(dye) > 0 }
    if advice is :less(dye) { expect recipe.amount(dye) == 0 }
    if advice is not (:more(_) | :less(_) | :more_water | :less_water) { unhelped += 1 }
  }

  expect unhelped <= 5
}

test "watered yellow or blue is given a change that helps, if the order has a use for it" {
  meadow = Order { number: Int(Shade.meadow) }
  (bottle, closeness) = each(
    (Bottle { dyes: Mix { yellow: 5500 }, water: 12_000 }, 26),
    (Bottle { dyes: Mix { blue: 6500 }, water: 6000 }, 47),
  )
  words = advise(meadow, bottle).sentence(meadow, bottle)
  expect meadow.match_of(bottle) == closeness
  expect not words.starts_with("Not close") and is_helpful(words, meadow, bottle)
}

test "the wrong dye is still not close when it's watered" {
  buttercup = Order { number: Int(Shade.buttercup) }
  expect buttercup.match_of(Bottle { dyes: Mix { blue: 6500 }, water: 6000 }) == 24
  expect says(:buttercup, Mix { blue: 6500 }, water: 6000) == "Not close. Start from yellow."
}

// Tries blends until one is below 80% with its water, and isn't "Not close" without it.
fn drowned(seed: u32) -> (Order, Bottle) {
  var rng = random.new(seed)
  loop {
    (shade, dyes) = (Shade.all[rng.below(Shade.all.size)], any_blend(edit rng))
    water = rng.below(capacity - dyes.total() + 1)
    (order, bottle) = (Order { number: Int(shade) }, Bottle { dyes, water })
    if order.match_of(bottle) < 80 and not says(shade, dyes).starts_with("Not close") {
      return (order, bottle)
    }
  }
}

test "good dye in too much water is given a change that helps, or is a good start" (seed: u32) {
  (order, bottle) = drowned(seed)
  words = advise(order, bottle).sentence(order, bottle)
  expect words == "A good start, but not there yet." or is_helpful(words, order, bottle)
}

// A customer who called them all a good start would pass the test above.
test "at least 99 drowned bottles in 100 are given a change" {
  unhelped = List
    .filled_by(500, seed => drowned(u32(seed)))
    .count(((order, bottle)) => advise(order, bottle) == :good_start)
  expect unhelped <= 5
}
