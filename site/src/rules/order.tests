import ./dye { Dye, Mix }
import ./ink { Ink }

const kingfisher = Order { number: 0 }

test "an order needs both the color and the quantity" {
  expect kingfisher.accepts(Bottle { dyes: Mix { blue: 4000 } })
  expect not kingfisher.accepts(Bottle { dyes: Mix { blue: 3999 } })
  expect not kingfisher.accepts(Bottle { dyes: Mix { blue: 4000, yellow: 1000 } })
}

test "a little water passes, but watering down a short measure doesn't" {
  expect kingfisher.accepts(Bottle { dyes: Mix { blue: 3800 }, water: 200 })
  expect not kingfisher.accepts(Bottle { dyes: Mix { blue: 3000 }, water: 1000 })
}

test "a color is judged by its looks and not by its recipe" {
  vermilion = Order { number: Int(Shade.vermilion) }
  expect vermilion.accepts(Bottle { dyes: Mix { crimson: 6500, yellow: 2500 } })
}

test "nobody takes plain water" {
  expect not Order { number: each(0..24) }.accepts(Bottle { water: 30_000 })
}

test "no two shades pass for each other" {
  for first in 0..24 {
    for second in 0..first {
      expect likeness(Order { number: first }.color(), Order { number: second }.color())
        < fair_match
    }
  }
}

test "ink that hasn't been separated fills no order" (ink: Ink) {
  bottle = Bottle { dyes: Mix.by(dye => ink.recipe.amount(dye) * 100) }
  for number in 0..24 { expect not Order { number }.accepts(bottle) }
}

test "a closer match earns a tip" {
  expect [89, 90, 94, 95, 97, 98].map(closeness => stars_for(closeness)) == [0, 1, 1, 2, 2, 3]
  expect [90, 95, 98].map(closeness => kingfisher.payment(closeness)) == [8, 10, 12]
}

test "a trace of another dye costs part of the tip" {
  buttercup = Order { number: Int(Shade.buttercup) }
  closeness = buttercup.match_of(Bottle { dyes: Mix { yellow: 5500, blue: 100 } })
  expect closeness == 96 and buttercup.payment(closeness) == 10
}

test "customers come back for more" {
  expect Order { number: 24 }.shade() == :kingfisher and Order { number: 24 }.quantity() == 8000
}

test "each order's own recipe is a perfect match, water and all" {
  order = Order { number: each(0..48) }
  shade = order.shade()
  bottle = Bottle { dyes: Mix.by(dye => shade.dyes.amount(dye) * 1000), water: shade.water * 1000 }
  expect order.match_of(bottle) == 100
}
