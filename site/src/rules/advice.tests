import random
import ./bottle { capacity }
import ./catalog { Shade }

fn says(shade: Shade, dyes: Mix, water: Int = 0) -> Text {
  (order, bottle) = (Order { number: Int(shade) }, Bottle { dyes, water })
  advise(order, bottle).sentence(order, bottle)
}

expect says(:kingfisher, Mix {}, water: 5000) == "Soak a cutting to compare it."
expect says(:kingfisher, Mix { blue: 4000 }) == "That's the very color!"
expect says(:kingfisher, Mix { blue: 4000, yellow: 200 }) == "That will do nicely."
expect says(:kingfisher, Mix { blue: 2950 }) == "Good, but 1.1 ml short."
expect says(:kingfisher, Mix { blue: 4000, yellow: 1300 }) == "There's too much yellow."
expect says(:kingfisher, Mix { blue: 4000, yellow: 1500 }) == "It's all in there. Part it again."
expect says(:kingfisher, Mix { blue: 4000 }, water: 4000) == "Too pale. Use less water."
expect says(:buttercup, Mix { blue: 4000 }) == "Not close. Start from yellow."
expect says(:raspberry, Mix { yellow: 4000 }) == "Not close. Start from crimson."
expect says(:meadow, Mix { blue: 4000 }) == "It needs more yellow."
expect says(:meadow, Mix { blue: 1000, yellow: 6000 }) == "It needs more blue."
expect says(:rose, Mix { crimson: 4000 }) == "Too strong. Add water."

test "a bottle with less than 0.5 ml of room is told to drip some out" {
  (crimson, drip) = (Mix { crimson: 18_000 }, "Too strong. Drip some out, then add water.")
  expect [12_000, 11_600, 11_501, 11_500].map(water => says(:rose, crimson, water: water))
    == [drip, drip, drip, "Too strong. Add water."]
  expect says(:meadow, Mix { blue: 22_000, yellow: 8000 })
    == "It needs more yellow. Drip some out first."
  expect says(:meadow, Mix { blue: 11_000, yellow: 4000 }) == "It needs more yellow."
}

// This is a near miss, at 87%, whose main dye isn't in the order's recipe.
expect says(:meadow, Mix { green: 8000 }) == "It needs more yellow."

// This one is at 89%, and no change that the customer thinks of does better.
expect says(:coral, Mix { orange: 3000, crimson: 300 }) == "Close, but not quite."

// This trace of blue is too faint to see, even with four times as much, or a quarter of the water.
expect says(:sky, Mix { blue: 7 }, water: 23_000) == "A good start, but not there yet."

// Blue by itself is not close to Mint, so it's only spared while the water makes it close.
expect [0, 15_000, 25_000].map(water => says(:mint, Mix { blue: 3000 }, water: water))
  == ["Not close. Start from green.", "It needs more green.", "Not close. Start from green."]

const part_it = "It's all in there. Part it again."

test "parting is advised just when there's enough of the recipe's dye for the quantity ordered" {
  expect says(:buttercup, Mix { yellow: 4000, blue: 6500 }) == part_it
  expect says(:buttercup, Mix { yellow: 3999, blue: 6500 }) == "Not close. Start from yellow."
  expect says(:buttercup, Mix { yellow: 3900, blue: 6500 }) == "Not close. Start from yellow."

  // Rose is two parts water, and Meadow needs 3.5 ml of each of its dyes.
  expect says(:rose, Mix { crimson: 3000, blue: 6000 }) == part_it
  expect says(:rose, Mix { crimson: 2999, blue: 6000 }) == "Not close. Start from crimson."
  expect says(:meadow, Mix { yellow: 3500, blue: 3500, crimson: 9000 }) == part_it
  expect says(:meadow, Mix { yellow: 8000, blue: 3499, crimson: 9000 }) != part_it

  // Apricot's 14 ml is a sixth yellow, which is 2,333 and a third microliters.
  expect says(:apricot, Mix { orange: 4667, yellow: 2334, blue: 9000 }) == part_it
  expect says(:apricot, Mix { orange: 4667, yellow: 2333, blue: 9000 }) != part_it

  // Buttercup's repeat is for 8 ml.
  for yellow in [7999, 8000] {
    advice = advise(Order { number: 25 }, Bottle { dyes: Mix { yellow, blue: 9000 } })
    expect (advice == :part_again) == (yellow == 8000)
  }
}

test "parting is advised just when a quarter of the dye isn't in the recipe, whatever the water" {
  expect says(:buttercup, Mix { yellow: 6000, blue: 2000 }) == part_it
  expect says(:buttercup, Mix { yellow: 6000, blue: 1000, soot: 1000 }, water: 22_000) == part_it
  expect says(:buttercup, Mix { yellow: 6000, blue: 1999 }) == "There's too much blue."
  expect says(:buttercup, Mix { yellow: 6000, blue: 1900 }) == "There's too much blue."
}

test "parting isn't advised for a bottle that's close with its water, or without it" {
  dyes = Mix { yellow: 5000, blue: 5000, green: 5000 }
  expect Order { number: Int(Shade.meadow) }.match_of(Bottle { dyes, water: 15_000 }) == 67
  expect says(:meadow, dyes, water: 15_000) == "Too pale. Use less water."

  (sky, blues) = (Order { number: Int(Shade.sky) }, Mix { blue: 4000, green: 1500 })
  expect sky.match_of(Bottle { dyes: blues }) < 80 and says(:sky, blues) == part_it
  expect sky.match_of(Bottle { dyes: blues, water: 11_000 }) >= 80
  expect says(:sky, blues, water: 11_000) != part_it
}

test "a bottle that's said to have it all in there can fill the order with no other dye" {
  var rng = random.new(1), advised = 0
  for _ in 0..3000 {
    (order, dyes) = (Order { number: rng.below(48) }, any_blend(edit rng))
    if advise(order, Bottle { dyes }) != :part_again { continue }
    advised += 1
    shade = order.shade()
    parts = shade.dyes.total() + shade.water
    picked = Mix.by(dye => min(dyes.amount(dye), order.quantity() * shade.dyes.amount(dye) / parts))
    blend = Bottle { dyes: picked, water: order.quantity() - picked.total() }
    expect order.accepts(blend) and order.match_of(blend) >= 98
  }

  expect advised > 50
}

test "nobody is told to take out what isn't there" {
  order = Order { number: each(0..24) }
  dyes = order.shade().dyes.plus(Mix {}.with_amount(each(Dye.green, Dye.soot), each(0, 1)))
  bottle = Bottle { dyes: Mix.by(dye => dyes.amount(dye) * 100), water: each(0, 2000) }
  advice = advise(order, bottle)
  if advice is :change(:less(dye)) { expect bottle.dyes.amount(dye) > 0 }
  if advice is :change(:less_water) { expect bottle.water > 0 }
}

// Dyes blended at random, with no regard to any recipe.
fn any_blend(edit rng: random.Rng) -> Mix {
  var dyes = Mix {}
  for _ in 0..=rng.below(4) {
    dyes = dyes.with_amount(Dye.all[rng.below(Dye.all.size)], 100 + 100 * rng.below(70))
  }

  dyes
}

// Tries blends until some order is at 80% to 89%.
fn near_miss(seed: u32) -> (Order, Bottle) {
  var rng = random.new(seed)
  loop {
    dyes = any_blend(edit rng)
    water = rng.below(2) * rng.below(capacity - dyes.total())
    (order, bottle) = (Order { number: rng.below(Shade.all.size) }, Bottle { dyes, water })
    if 80 <= order.match_of(bottle) <= 89 { return (order, bottle) }
  }
}

// Whether doing as the words say raises the match, in any amount. Only the proportions matter,
// since a player can make room by dripping some of a bottle into another.
fn is_helpful(words: Str, order: Order, bottle: Bottle) -> Bool {
  (more_water, first) = if bottle.volume() > 29_500 {
    ("Too strong. Drip some out, then add water.", " Drip some out first.")
  } else {
    ("Too strong. Add water.", "")
  }

  for amount in 10..=3 * capacity by 10 {
    var dyes = bottle.dyes, water = bottle.water
    if words == more_water { water += amount }
    if words == "Too pale. Use less water." { water = max(water - amount, 0) }
    for dye in Dye.all {
      had = dyes.amount(dye)
      if words == "It needs more {dye.name}.{first}" { dyes = dyes.with_amount(dye, had + amount) }
      if words == "There's too much {dye.name}." {
        dyes = dyes.with_amount(dye, max(had - amount, 0))
      }
    }

    color = Density.of_solution(dyes, dyes.total() + water).color()
    if likeness(color, order.color()) > order.match_of(bottle) { return true }
  }

  false
}

test "a near miss with none of the recipe's dye is given a change that helps" {
  order = Order { number: Int(Shade.marigold) }
  bottle = Bottle { dyes: Mix { yellow: 5500, crimson: 1000 } }
  words = advise(order, bottle).sentence(order, bottle)
  expect order.match_of(bottle) == 81
  expect words == "There's too much yellow." and is_helpful(words, order, bottle)
}

test "only a match below 80% is told to start again" {
  order = Order { number: Int(Shade.marigold) }
  bottles = List.filled_by(200, step => Bottle { dyes: Mix { yellow: 9000, crimson: step * 10 } })
  expect [79, 80].all(edge => bottles.any(bottle => order.match_of(bottle) == edge))
  for bottle in bottles {
    expect (advise(order, bottle) == :start_from(:orange)) == (order.match_of(bottle) < 80)
  }
}

test "a near miss is given a change that helps, or else is called close" (seed: u32) {
  (order, bottle) = near_miss(seed)
  words = advise(order, bottle).sentence(order, bottle)
  expect words == "Close, but not quite." or is_helpful(words, order, bottle)
}

// A customer who never named a change would pass the test above.
test "at least 99 near misses in 100 are given a change, which keeps to the recipe" {
  var unhelped = 0
  for seed in 0..500 {
    (order, bottle) = near_miss(u32(seed))
    recipe = order.shade().dyes
    advice = advise(order, bottle)
    if advice is :change(:more(dye)) { expect recipe.amount(dye) > 0 }
    if advice is :change(:less(dye)) { expect recipe.amount(dye) == 0 }
    if advice is not :change(_) { unhelped += 1 }
  }

  expect unhelped <= 5
}

test "watered yellow or blue is given a change that helps, if the order has a use for it" {
  meadow = Order { number: Int(Shade.meadow) }
  (bottle, closeness) = each(
    (Bottle { dyes: Mix { yellow: 5500 }, water: 12_000 }, 26),
    (Bottle { dyes: Mix { blue: 6500 }, water: 6000 }, 47),
  )
  words = advise(meadow, bottle).sentence(meadow, bottle)
  expect meadow.match_of(bottle) == closeness
  expect not words.starts_with("Not close") and is_helpful(words, meadow, bottle)
}

test "the wrong dye is still not close when it's watered" {
  buttercup = Order { number: Int(Shade.buttercup) }
  expect buttercup.match_of(Bottle { dyes: Mix { blue: 6500 }, water: 6000 }) == 24
  expect says(:buttercup, Mix { blue: 6500 }, water: 6000) == "Not close. Start from yellow."
}

// Tries blends until one is below 80% with its water, and without it is neither "Not close" nor one
// to part again.
fn drowned(seed: u32) -> (Order, Bottle) {
  var rng = random.new(seed)
  loop {
    (shade, dyes) = (Shade.all[rng.below(Shade.all.size)], any_blend(edit rng))
    water = rng.below(capacity - dyes.total() + 1)
    (order, bottle) = (Order { number: Int(shade) }, Bottle { dyes, water })
    dry_words = says(shade, dyes)
    if order.match_of(bottle) < 80
        and not dry_words.starts_with("Not close")
        and dry_words != part_it {
      return (order, bottle)
    }
  }
}

test "good dye in too much water is given a change that helps, or is a good start" (seed: u32) {
  (order, bottle) = drowned(seed)
  words = advise(order, bottle).sentence(order, bottle)
  expect words == "A good start, but not there yet." or is_helpful(words, order, bottle)
}

// A customer who called them all a good start would pass the test above.
test "at least 99 drowned bottles in 100 are given a change" {
  unhelped = List
    .filled_by(500, seed => drowned(u32(seed)))
    .count(((order, bottle)) => advise(order, bottle) == :good_start)
  expect unhelped <= 5
}
