import json
import ./apprentice
import ./games

const blue_band = Span { low: 68, high: 100 }
const yellow_band = Span { low: 48, high: 66 }

// Lamp black has had 25 seconds in water, in the first jar.
fn with_parted_strip() -> Workshop {
  var workshop = Workshop { ..Workshop(1), shelf: [:lamp_black, :walnut, :sepia, :raven] }
  workshop.hang(0, 0, :water)
  for _ in 0..250 { workshop.pass_time(100) }
  workshop
}

test "a band is cut, soaked and sold" {
  var workshop = with_parted_strip()
  workshop.soak(workshop.cut(0, blue_band), 1)
  swatch = workshop.deliver(Order { number: 0 }, 1)
  expect swatch.bottle == Bottle { dyes: Mix { blue: 6500 } } and swatch.closeness() == 100
  expect workshop.coins == 12 and workshop.book == [swatch]
  expect workshop.orders.map(order => order.number) == [3, 1, 2]
}

test "an order that has been filled won't pay for a second good bottle" {
  var workshop = with_parted_strip()
  workshop.soak(workshop.cut(0, blue_band), 0)
  _ = workshop.deliver(Order { number: 0 }, 0)
  workshop.shelf[0] = :lamp_black
  workshop.hang(1, 0, :water)
  for _ in 0..250 { workshop.pass_time(100) }
  workshop.soak(workshop.cut(1, blue_band), 0)
  expect workshop.deliver(Order { number: 0 }, 0) fails Refusal.order_closed
  expect workshop.deliver(Order { number: 1 }, 0) fails Refusal.not_accepted
  expect workshop.coins == 12
}

test "moves that make no sense are refused" {
  var workshop = with_parted_strip()
  expect workshop.hang(0, 0, :spirit) fails Refusal.jar_taken
  expect workshop.hang(3, 0, :spirit) fails Refusal.jar_taken
  expect workshop.cut(1, blue_band) fails Refusal.no_strip
  expect workshop.cut(3, blue_band) fails Refusal.no_strip
  expect workshop.cut(0, Span { low: 0, high: 5 }) fails Refusal.blank_paper
  expect workshop.soak(0, 0) fails Refusal.no_cutting

  for low in 74..82 { _ = workshop.cut(0, Span { low, high: low + 1 }) }
  expect workshop.cut(0, yellow_band) fails Refusal.cut_needs_slot
  workshop.set_water(0, 30_000)
  expect workshop.soak(0, 0) fails Refusal.bottle_full
}

test "what's thrown away is counted as waste" {
  var workshop = with_parted_strip()
  workshop.discard_cutting(workshop.cut(0, blue_band))
  workshop.soak(workshop.cut(0, yellow_band), 0)
  workshop.pour(0, 2, 500)
  workshop.rinse(0)
  workshop.discard_strip(0)
  expect workshop.bottles[2] == Bottle { dyes: Mix { yellow: 500 } }
  expect workshop.waste == Mix { blue: 6500, yellow: 5000, crimson: 6000, soot: 2000 }
}

test "a save reads back, unless dye or coins have been forged in it" {
  workshop = with_parted_strip()
  saved = json.encode(workshop)
  expect json.try_decode<Workshop>(saved) == workshop
  expect json.try_decode<Workshop>(saved.replace(`"coins":0`, `"coins":99`)) is none
  expect json.try_decode<Workshop>(saved.replace(`"blue":6500`, `"blue":6400`)) is none
}

test "a pot that has been used gives way to the next ink in the stream" {
  var workshop = with_parted_strip()
  expect not workshop.has_seen(:sepia)
  workshop.hang(1, 2, :spirit)
  expect workshop.shelf == [ink_in_stream(1, 4), :walnut, ink_in_stream(1, 5), :raven]
  expect workshop.trials == [(:lamp_black, :water), (:sepia, :spirit)] and workshop.has_seen(:sepia)
}

test "upgrades are bought in turn, with coins that have been earned" {
  var beginner = with_parted_strip()
  expect beginner.buy(:fourth_jar) fails Refusal.too_poor
  var workshop = with_parted_strip()
  conjure_coins(edit workshop, 300)
  expect workshop.buy(:fifth_jar) fails Refusal.not_for_sale
  for upgrade in Upgrade.all { workshop.buy(upgrade) }
  expect workshop.coins == 20 and workshop.jars.size == 5 and workshop.for_sale() is none

  // Walnut has 8.5 ml of orange in an ordinary spot.
  workshop.hang(4, 1, :water)
  expect workshop.spotted.orange == 12_700
}

test "every order can be filled from the stream of inks, and so can its repeat" {
  set_time_limit(120s)
  workshop = apprentice.after_orders(48)
  expect workshop.has_every_shade() and workshop.book.size == 48
  expect workshop.book.all(swatch => swatch.closeness() >= 95)
}

type Seconds = Int where 0 <= it <= 40
type Snips = List<(Seconds, Span)> where it.size <= 3

// The page's frames are a quarter of a second at the longest.
fn dawdle(edit workshop: Workshop, seconds: Int) {
  for _ in 0..seconds * 4 { workshop.pass_time(250) }
}

fn first_strip(workshop: Workshop) -> Strip { workshop.jars[0] else panic("nothing was hung") }

test "before the first sale, no strip spoils however long it's left" (snips: Snips) {
  set_time_limit(120s)
  var workshop = Workshop(1)
  workshop.shelf[0] = each(Ink.all)
  workshop.hang(0, 0, each(Solvent.all))

  // What the player saw on the strip as they last put down the scissors.
  var as_left: Strip? = none
  for (seconds, span) in snips {
    dawdle(edit workshop, seconds)
    if as_left is some(strip) { expect first_strip(workshop) == strip }
    _ = workshop.cut(0, span) catch :blank_paper { continue }
    as_left = first_strip(workshop)
  }

  workshop = json.decode<Workshop>(json.encode(workshop))
  dawdle(edit workshop, 60)
  strip = first_strip(workshop)
  if as_left is some(left) {
    expect strip == left
  } else {
    expect strip.is_ripe() and strip.stage() == :climbing
  }
}

test "cutting a strip, or throwing it away, leaves the other strips as they were" {
  var workshop = Workshop.opening(7)
  workshop.hang(2, 0, :spirit)
  dawdle(edit workshop, 5)
  jar = each(0..3)
  before = copy workshop.jars
  _ = workshop.cut(jar, Span { low: 20, high: 100 })
  for other in 0..3 {
    expect (workshop.jars[other] == before[other]) == (other != jar)
  }

  workshop.discard_strip(jar)
  for other in 0..3 {
    expect workshop.jars[other] == if other == jar { none } else { before[other] }
  }
}

test "throwing away what isn't there changes nothing" {
  var workshop = with_parted_strip()
  _ = workshop.cut(0, blue_band)
  workshop.discard_cutting(workshop.cut(0, yellow_band))
  before = copy workshop
  workshop.discard_strip(1)
  workshop.discard_strip(3)
  workshop.discard_cutting(1)
  workshop.rinse(0)
  expect workshop == before
}

// The first bottle has 6.5 ml of blue in 3.5 ml of water, and the second has 5.5 ml of yellow.
fn with_two_bottles() -> Workshop {
  var workshop = with_parted_strip()
  workshop.set_water(0, 3500)
  workshop.soak(workshop.cut(0, blue_band), 0)
  workshop.soak(workshop.cut(0, yellow_band), 1)
  workshop
}

test "a cutting is soaked in the water that's already in the bottle" {
  expect with_two_bottles().bottles == [
    Bottle { dyes: Mix { blue: 6500 }, water: 3500 },
    Bottle { dyes: Mix { yellow: 5500 } },
    Bottle {},
  ]
}

test "pouring moves water along with dye, and a bottle poured into itself stays as it is" {
  var workshop = with_two_bottles()
  workshop.pour(0, 1, 1000)
  workshop.pour(1, 1, 1000)
  expect workshop.bottles == [
    Bottle { dyes: Mix { blue: 5850 }, water: 3150 },
    Bottle { dyes: Mix { yellow: 5500, blue: 650 }, water: 350 },
    Bottle {},
  ]
}

test "a pour is refused by what would move, and not by what was asked for" {
  var workshop = with_two_bottles()
  workshop.set_water(2, 24_501)
  expect workshop.pour(1, 2, 9000) fails Refusal.bottle_full
  expect workshop.bottles[1].volume() == 5500
  workshop.set_water(2, 24_500)
  workshop.pour(1, 2, 9000)
  expect workshop.bottles[1] == Bottle {}
  expect workshop.bottles[2] == Bottle { dyes: Mix { yellow: 5500 }, water: 24_500 }
}

test "rinsing takes a bottle's water too, and only its dye counts as waste" {
  var workshop = with_two_bottles()
  workshop.rinse(0)
  expect workshop.bottles == [Bottle {}, Bottle { dyes: Mix { yellow: 5500 } }, Bottle {}]
  expect workshop.waste == Mix { blue: 6500 }
}

test "only the last thing to be thrown away is remembered, even if it's only water" {
  var workshop = with_two_bottles()
  expect workshop.last_discard is none
  slot = workshop.cut(0, Span { low: 30, high: 48 })
  before = copy workshop
  workshop.discard_strip(0)
  expect workshop.last_discard == Discard.strip(0, first_strip(before))
  workshop.discard_cutting(slot)
  expect workshop.last_discard == before.tray[slot].map(cutting => Discard.cutting(slot, cutting))
  workshop.set_water(2, 100)
  workshop.rinse(2)
  expect workshop.last_discard == Discard.bottle(2, Bottle { water: 100 })
}

test "each kind of thing goes back to its own place, and not to an earlier one that's empty" {
  var workshop = with_two_bottles()
  for low in [30, 39] { _ = workshop.cut(0, Span { low, high: low + 9 }) }
  workshop.soak(0, 1)
  workshop.set_water(1, 700)
  workshop.part_again(2, 0, :spirit)
  before = copy workshop
  at_home = each(Placement.jar(2, 2), Placement.slot(1, 1), Placement.bottle(1, 1))
  match at_home {
    :jar(jar, _) => workshop.discard_strip(jar)
    :slot(slot, _) => workshop.discard_cutting(slot)
    :bottle(bottle, _) => workshop.rinse(bottle)
  }

  expect workshop.waste.total() > 0
  expect workshop.put_back() == at_home
  expect workshop == before
  expect workshop.put_back() fails Refusal.nothing_to_put_back
}

test "a strip whose jar has been filled goes in the first empty one, or waits until there is one" {
  var workshop = with_parted_strip()
  conjure_coins(edit workshop, 40)
  strip = first_strip(workshop)
  workshop.discard_strip(0)
  for jar in 0..3 { workshop.hang(jar, jar, :spirit) }
  dawdle(edit workshop, 5)
  others = copy workshop.jars
  expect workshop.put_back() fails Refusal.put_back_needs_jar
  workshop.buy(:fourth_jar)
  expect workshop.put_back() == :jar(0, 3)
  expect workshop.jars == others + [some(strip)] and workshop.waste == Mix {}
}

test "a cutting whose place has been filled goes in the first empty one, or waits until there is one" {
  var workshop = with_parted_strip()
  slot = workshop.cut(0, yellow_band)
  cutting = copy workshop.tray[slot]
  workshop.discard_cutting(slot)
  for low in 74..82 { _ = workshop.cut(0, Span { low, high: low + 1 }) }
  expect workshop.put_back() fails Refusal.put_back_needs_slot
  for soaked in [5, 3] { workshop.soak(soaked, 0) }
  var tray = copy workshop.tray
  tray[3] = cutting
  expect workshop.put_back() == :slot(0, 3)
  expect workshop.tray == tray and workshop.waste == Mix {}
}

test "what was rinsed out is never mixed with what's in a bottle now, even if that's only water" {
  var workshop = with_two_bottles()
  workshop.rinse(0)
  for bottle in [0, 2] { workshop.set_water(bottle, 100) }
  expect workshop.put_back() fails Refusal.put_back_needs_bottle
  workshop.set_water(2, 0)
  expect workshop.put_back() == :bottle(0, 2)
  expect workshop.bottles == [
    Bottle { water: 100 },
    Bottle { dyes: Mix { yellow: 5500 } },
    Bottle { dyes: Mix { blue: 6500 }, water: 3500 },
  ]
}

test "when there's no room to put a thing back, the player isn't told to do what would lose it" {
  var workshop = with_parted_strip()
  slot = workshop.cut(0, yellow_band)
  workshop.set_water(0, 100)
  match each("strip", "cutting", "bottle") {
    "strip" => {
      workshop.hang(1, 0, :water)
      workshop.discard_strip(1)
    }
    "cutting" => workshop.discard_cutting(slot)
    else => workshop.rinse(0)
  }

  for jar in 1..3 { workshop.hang(jar, 0, :water) }
  for bottle in 0..3 { workshop.set_water(bottle, 100) }
  for low in 74..82 {
    _ = workshop.cut(0, Span { low, high: low + 1 }) catch :cut_needs_slot { break }
  }

  _ = workshop.put_back() catch refusal {
    // What follows "until you" is a warning, and not advice.
    advice = refusal.message.cut_text("until you").0.lower_ascii()
    expect not advice.contains("throw ") and not advice.contains("rinse ")
    return
  }

  panic("there was room for it")
}

test "a bottle is only spotted into an empty jar, and only if it holds dye" {
  var workshop = with_two_bottles()
  workshop.set_water(2, 5000)
  before = copy workshop
  expect workshop.part_again(0, 0, :water) fails Refusal.jar_taken
  expect workshop.part_again(3, 0, :water) fails Refusal.jar_taken
  expect workshop.part_again(1, 2, :water) fails Refusal.no_dye
  expect workshop == before
}

test "spotting a bottle dries its water away, and changes only that bottle and that jar" {
  before = with_two_bottles()
  var workshop = copy before
  workshop.part_again(2, 0, :spirit)
  expect workshop == Workshop {
    ..before,
    jars: [before.jars[0], none, Strip.second_run(Mix { blue: 6500 }, :spirit)],
    bottles: [Bottle {}, before.bottles[1], Bottle {}],
  }
}

type Dose = Int where 0 <= it <= 4000
type Runs = List<(Solvent, Seconds, Span)> where it.size <= 4

test "however often a bottle is parted, no dye is gained or lost" (
  doses: Map<Dye, Dose>,
  runs: Runs,
) {
  set_time_limit(120s)
  dyes = Mix.by(dye => doses.get(dye) else 0).plus(Mix { soot: 1 })
  var workshop = games.with_bottle(Bottle { dyes, water: 1000 })
  for (solvent, seconds, span) in runs {
    workshop.part_again(0, 0, solvent)
    expect first_strip(workshop).dyes_between(Span { low: 10, high: 18 }) == dyes
    dawdle(edit workshop, seconds)
    for piece in [span, Span { low: 0, high: 100 }] {
      workshop.soak(workshop.cut(0, piece) catch :blank_paper { continue }, 0)
    }

    workshop.discard_strip(0)
    expect workshop.bottles[0] == Bottle { dyes }
    expect workshop.spotted == dyes and workshop.waste == Mix {}
  }
}

test "the broad nib adds nothing to a second run, which is free, and is waste once it's thrown away" {
  var workshop = games.with_broad_nib_and_full_bottle()
  dyes = Mix { blue: 15_000, crimson: 15_000 }
  workshop.part_again(0, 0, :water)
  expect workshop.has_broad_nib() and dyes_in(first_strip(workshop).grains) == dyes
  expect (workshop.spotted, workshop.coins, workshop.waste) == (dyes, 10, Mix {})
  workshop.discard_strip(0)
  expect workshop.waste == dyes
}

// Puts the order's very recipe in a bottle.
fn conjure_recipe(edit workshop: Workshop, order: Order, number: BottleNumber) {
  shade = order.shade()
  part = order.quantity().ceil_div(shade.dyes.total() + shade.water)
  dyes = Mix.by(dye => shade.dyes.amount(dye) * part)
  conjure_bottle(edit workshop, number, Bottle { dyes, water: shade.water * part })
}

test "no order is skipped in a long career, and one that's left stays open" {
  var workshop = Workshop(1)
  for sale in 0..200 {
    order = workshop.orders[1 + sale % 2]
    expect order.number == sale + 1
    conjure_recipe(edit workshop, order, 2)
    _ = workshop.deliver(order, 2)
  }

  expect workshop.orders.map(order => order.number) == [0, 201, 202]
  expect json.try_decode<Workshop>(json.encode(workshop)) == workshop
}

test "a repeat doesn't stand in for a color that the book still lacks" {
  var workshop = Workshop(1)
  for number in List.filled_by(23, number => number) + [24, 25, 23] {
    expect not workshop.has_every_shade()
    conjure_recipe(edit workshop, Order { number }, 0)
    _ = workshop.deliver(Order { number }, 0)
  }

  expect workshop.has_every_shade()
}

test "a match of 89% is turned down, and a closer one is paid by its stars" {
  var paid = Map<Int, Int>()
  for water in 0..=1500 by 10 {
    bottle = Bottle { dyes: Mix { blue: 4000 }, water }
    var workshop = games.with_bottle(bottle)
    _ = workshop.deliver(Order { number: 0 }, 0) catch :not_accepted {}
    paid[Order { number: 0 }.match_of(bottle)] = workshop.coins
  }

  expect [89, 90, 94, 95, 97, 98].map(closeness => paid.get(closeness)) == [0, 8, 8, 10, 10, 12]
}

test "a game that an earlier version saved still loads" {
  workshop = json.decode<Workshop>(games.earlier_save)
  expect workshop.book.map(swatch => swatch.order.number) == [0, 1, 2, 3, 5]
  expect workshop.coins == 32 and workshop.jars.size == 4 and workshop.for_sale() == :broad_nib
  expect workshop.bottles[1].volume() == 21_400
}

test "a game from before there were second runs loads just as it was" {
  var played = games.ripe_workshop()
  played.soak(played.cut(0, Span { low: 49, high: 100 }), 0)
  played.set_water(0, 2000)
  _ = played.cut(1, Span { low: 10, high: 20 })
  played.discard_cutting(played.cut(1, Span { low: 45, high: 100 }))
  expect json.decode<Workshop>(games.before_second_runs)
    == Workshop { ..played, last_discard: none }
}

test "a game from before things could be put back loads just as it was, with nothing remembered" {
  var played = games.ripe_workshop()
  played.soak(played.cut(0, Span { low: 69, high: 100 }), 0)
  played.pour(0, 1, 250)
  played.part_again(2, 1, :spirit)
  for jar in 0..2 { played.discard_strip(jar) }
  expect json.decode<Workshop>(games.before_put_back) == Workshop { ..played, last_discard: none }
}

test "a game that was saved with a strip to put back loads just as it was" {
  var workshop = json.decode<Workshop>(games.with_put_back)
  expect json.encode(workshop) == games.with_put_back.replace("\n", "").replace(" ", "")
  expect workshop.put_back() == :jar(2, 2) and workshop.waste.blue == 3500
}

test "a save that remembers more dye than went to waste isn't loaded" {
  var workshop = with_two_bottles()
  workshop.rinse(0)
  saved = json.encode(workshop)
  expect json.try_decode<Workshop>(saved) == workshop
  rinsed = Bottle { dyes: Mix { blue: 6500 }, water: 3500 }
  forged = Bottle { ..rinsed, dyes: Mix { blue: 6501 } }
  expect json.try_decode<Workshop>(saved.replace(json.encode(rinsed), json.encode(forged))) is none
}

test "a save that loses, reopens or repeats an order isn't loaded" {
  (sound, damaged) = each(
    (`"next_order":8`, `"next_order":9`),
    (`"next_order":8`, `"next_order":70000000000000000`),
    (`,{"number":7}`, ""),
    (`{"number":4}`, `{"number":5}`),
    (`{"number":4}`, `{"number":6}`),
    (`"order":{"number":5}`, `"order":{"number":3}`),
  )
  expect games.earlier_save.contains(sound)
  expect json.try_decode<Workshop>(games.earlier_save.replace(sound, damaged)) is none
}

test "a save with dye hanging in a gap isn't loaded" {
  expect json.try_decode<Workshop>(games.earlier_save.replace(`"high":66`, `"high":67`)) is none
}

type JarNumber = Int where 0 <= it < 3

type Move =
  | hang(JarNumber, PotNumber, Solvent)
  | part_again(JarNumber, BottleNumber, Solvent)
  | wait(u16)
  | cut(JarNumber, Span)
  | discard_strip(JarNumber)
  | discard_cutting(TraySlot)
  | soak(TraySlot, BottleNumber)
  | set_water(BottleNumber, u16)
  | pour(BottleNumber, BottleNumber, u16)
  | rinse(BottleNumber)
  | put_back
  | deliver(BottleNumber)
  | buy(Upgrade)

type Moves = List<Move> where it.size <= 12

fn make(edit workshop: Workshop, move: Move) {
  match move {
    :hang(jar, pot, solvent) => workshop.hang(jar, pot, solvent)
    :part_again(jar, bottle, solvent) => workshop.part_again(jar, bottle, solvent)
    :wait(milliseconds) => workshop.pass_time(milliseconds)
    :cut(jar, span) => _ = workshop.cut(jar, span)
    :discard_strip(jar) => workshop.discard_strip(jar)
    :discard_cutting(slot) => workshop.discard_cutting(slot)
    :soak(slot, bottle) => workshop.soak(slot, bottle)
    :set_water(bottle, water) => workshop.set_water(bottle, water)
    :pour(from, to, volume) => workshop.pour(from, to, volume)
    :rinse(bottle) => workshop.rinse(bottle)
    :put_back => _ = workshop.put_back()
    :deliver(bottle) => _ = workshop.deliver(copy workshop.orders[bottle], bottle)
    :buy(upgrade) => workshop.buy(upgrade)
  }
}

// The proofs are about moves that return, and stop short of the JSON.
test "no move panics, and whatever a player does can be saved and loaded" (moves: Moves) {
  set_time_limit(120s)
  var workshop = json.decode<Workshop>(games.earlier_save)
  for jar in 0..2 { workshop.hang(jar, jar, :water) }
  conjure_recipe(edit workshop, workshop.orders[0], 0)
  for move in moves {
    make(edit workshop, move) catch _ { continue }
    expect json.try_decode<Workshop>(json.encode(workshop)) == workshop
  }
}
