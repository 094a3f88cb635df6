// The whole workshop, and every move that a player can make in it.
import json { Json }
import ./bottle { Bottle, capacity, is_fair_share }
import ./catalog { Shade }
import ./dye { Amount, Dye, Mix }
import ./ink { Ink, Solvent, grain_size, ink_in_stream }
import ./light { Percent }
import ./order { Order }
import ./upgrade { Upgrade }
import ./strip { Cutting, Span, Stage, Strip, amount_in, dyes_in, millimeter }

pub const pot_count = 4
pub const tray_size = 8
pub const bottle_count = 3
pub const open_order_count = 3
const starting_jars = 3

pub type PotNumber = Int where 0 <= it < pot_count
pub type TraySlot = Int where 0 <= it < tray_size
pub type BottleNumber = Int where 0 <= it < bottle_count

pub fn letter_of(bottle: BottleNumber) -> Str { ["A", "B", "C"][bottle] }

pub table Refusal       | message: Str {
  jar_taken             | "There's already a strip in that jar."
  no_dye                | "There's no dye in that bottle."
  no_strip              | "There's no strip in that jar."
  blank_paper           | "There's no ink between those two cuts."
  cut_needs_slot        | "The tray is full. Soak a cutting, or throw one away."
  no_cutting            | "That cutting has gone."
  bottle_full           | "That won't fit in the bottle."
  order_closed          | "That order has already been filled."
  not_accepted          | "That isn't what the customer asked for."
  not_for_sale          | "That isn't for sale."
  too_poor              | "You haven't the coins for that yet."
  nothing_to_put_back   | "There's nothing to put back."
  put_back_needs_jar    | "There's no empty jar for it. It's only kept until you throw away or rinse out something else."
  put_back_needs_slot   | "The tray is full. Soak a cutting to make room for it."
  put_back_needs_bottle | "There's no empty bottle for it. Empty one without rinsing it out."
}

// A page of the swatch book keeps the very bottle that was delivered.
pub data Swatch { order: Order, bottle: Bottle, paid: Amount }
pub Swatch is Json

pub fn Swatch.closeness(self) -> Percent { @order.match_of(@bottle) }

// Something that was thrown away or rinsed out, and where from.
pub type Discard = strip(Size, Strip) | cutting(TraySlot, Cutting) | bottle(BottleNumber, Bottle)
pub Discard is Json

fn Discard.dyes(self) -> Mix {
  match self {
    :strip(_, strip) => dyes_in(strip.grains)
    :cutting(_, cutting) => cutting.dyes()
    :bottle(_, bottle) => bottle.dyes
  }
}

// Where a thing that has been put back was thrown away from, and where it is now.
pub type Placement =
  | jar(home: Size, now: Size)
  | slot(home: TraySlot, now: TraySlot)
  | bottle(home: BottleNumber, now: BottleNumber)

pub type Workshop {
  seed: u32,
  pots_opened: Size = pot_count,
  pub readonly shelf: List<Ink>,
  pub readonly jars: List<Strip?> = List.filled(starting_jars, none),
  pub readonly tray: List<Cutting?> = List.filled(tray_size, none),
  pub readonly bottles: List<Bottle> = List.filled(bottle_count, Bottle {}),
  // All the dye that has ever been spotted from a pot.
  pub readonly spotted: Mix = Mix {},
  // The dye that has been thrown away or rinsed out, and hasn't been put back.
  pub readonly waste: Mix = Mix {},
  // What "Put back" would return. Its dye counts as waste until then.
  pub readonly last_discard: Discard? = none,
  pub readonly orders: List<Order>,
  next_order: Size,
  pub readonly book: List<Swatch> = [],
  pub readonly coins: Amount = 0,
  spent: Amount = 0,
  upgrades_bought: Size = 0,
  // The pairs of ink and solvent that the player has tried.
  pub readonly trials: List<(Ink, Solvent)> = [],
}
  claim @shelf.size == pot_count and @tray.size == tray_size and @bottles.size == bottle_count
  // No dye is ever made or lost.
  claim every dye in Dye.all {
    @spotted.amount(dye)
      == on_strips(@jars, dye)
        + in_cuttings(@tray, dye)
        + in_bottles(@bottles, dye)
        + delivered(@book, dye)
        + @waste.amount(dye)
  }
  // The last thing to be thrown away is part of the waste.
  claim if @last_discard is some(discard) {
    every dye in Dye.all { discard.dyes().amount(dye) <= @waste.amount(dye) }
  }
  // A move that's refused changes nothing, and that goes for any that's added later.
  claim every method {
    if fails { identical(self, old self) }
  }
  // Only spotting from a pot brings dye in, and only a delivery touches the book or earns coins.
  claim every method except [hang] { @spotted == old @spotted }
  claim every method except [deliver] { @book == old @book and @coins <= old @coins }
  // Ink and water are free, and an order has no deadline.
  claim every method except [deliver, buy] { @coins == old @coins }
  claim every method except [deliver] { @orders == old @orders }
  // Dye only goes to waste when the player throws something away, and only leaves when it's put
  // back.
  claim every method except [discard_strip, discard_cutting, rinse, put_back] {
    @waste == old @waste
  }
  // What was last thrown away stays just as it was, whatever else the player gets on with.
  claim every method except [discard_strip, discard_cutting, rinse, put_back] {
    @last_discard == old @last_discard
  }
  // Until the first sale, a strip that's been cut or is at its best stays just as it is, unless the
  // player cuts it or throws it away. Those two moves claim that they touch no other strip.
  claim every method except [cut, discard_strip] {
    every jar, contents in old @jars {
      if (old @book).is_empty() and is_cut_or_ripe(contents) { @jars.get(jar) == some(contents) }
    }
  }
  // No move shifts dye that's above a cut, or takes any across one. The two that are excepted claim
  // just what they take away, and that the rest stays where it was.
  claim every method except [cut, discard_strip] {
    every jar, contents in old @jars {
      if contents is some(strip) {
        @jars.get(jar) is some(some(later)) and strip.stops_at_cuts(later)
      }
    }
  }
  // No order is in the book twice, and none that's in the book is still open.
  // allow(slow-guard): a save is the player's own, and its book grows by a swatch a minute at most.
  claim every later in 0..@book.size {
    every earlier in 0..later { @book[earlier].order != @book[later].order }
  }
  // allow(slow-guard): only three orders are open.
  claim every swatch in @book {
    swatch.order.number < @next_order and not @orders.has(swatch.order)
  }
  // allow(slow-guard): only three orders are open.
  claim every later in 0..@orders.size {
    @orders[later].number < @next_order
      and every earlier in 0..later { @orders[earlier] != @orders[later] }
  }
  // No order is skipped or lost: each one that has been issued is open, or is in the book.
  claim @orders.size == open_order_count
  // allow(slow-guard): it stops at the first number that's missing, so it's no slower than the above.
  claim every number in 0..@next_order {
    @orders.any(order => order.number == number)
      or @book.any(swatch => swatch.order.number == number)
  }
  // Every coin was paid for a swatch in the book.
  claim @coins + @spent == @book.sum(swatch => swatch.paid)

pub Workshop is Json

spec fn is_cut_or_ripe(jar: Strip?) -> Bool {
  jar is some(strip) and (strip.gaps.size > 0 or strip.front >= 90 * millimeter)
}

pub spec fn on_strips(jars: [Strip?], dye: Dye) -> Int {
  jars.sum(jar => if jar is some(strip) { amount_in(strip.grains, dye) } else { 0 })
}

pub spec fn in_cuttings(tray: [Cutting?], dye: Dye) -> Int {
  tray.sum(slot => if slot is some(cutting) { amount_in(cutting.grains, dye) } else { 0 })
}

pub spec fn in_bottles(bottles: [Bottle], dye: Dye) -> Int {
  bottles.sum(bottle => bottle.dyes.amount(dye))
}

pub spec fn delivered(book: [Swatch], dye: Dye) -> Int {
  book.sum(swatch => swatch.bottle.dyes.amount(dye))
}

pub fn Workshop.new(seed: u32) -> Workshop {
  Workshop {
    seed,
    shelf: List.filled_by(pot_count, turn => ink_in_stream(seed, turn)),
    orders: List.filled_by(open_order_count, number => Order { number }),
    next_order: open_order_count,
  }
}

// A new player finds two strips already climbing, which between them fill the first orders.
pub fn Workshop.opening(seed: u32) -> Workshop {
  var workshop = Workshop(seed)
  for jar, (ink, solvent) in [(Ink.lamp_black, Solvent.water), (Ink.walnut, Solvent.spirit)] {
    workshop.shelf[0] = ink
    workshop.hang(jar, 0, solvent) catch _ { panic("a new workshop's jars are empty") }
    for _ in 0..20 { workshop.pass_time(100) }
  }

  // Hanging those took over the first pot, and the stream filled the rest. Every newcomer gets this
  // shelf instead. It has all seven dyes, and its first pot has been tried, so that the empty jar
  // has a forecast to show.
  workshop.shelf = [:lamp_black, :bog_oak, :midnight, :raven]
  workshop
}

// Spots a strip from one of the pots, and hangs it in a jar. The next ink takes that pot's place.
pub fn Workshop.hang(edit self, jar: Size, pot: PotNumber, solvent: Solvent) {
  spec recipe = (old @shelf)[pot].spot(is_broad: old @has_broad_nib())
  claim succeeds == (jar < old @jars.size and (old @jars)[jar] is none)
  claim if succeeds {
    every dye: Dye {
      @spotted.amount(dye) == old @spotted.amount(dye) + recipe.amount(dye) * grain_size
    }
  }

  // The jar gets a whole strip of the chosen ink, and no other jar or pot is touched.
  claim if succeeds {
    @jars[jar] is some(strip)
      and (strip.ink, strip.solvent) == (some((old @shelf)[pot]), solvent)
      and strip.is_fresh()
  }

  claim if succeeds { @jars == (old @jars).with_item_at(jar, @jars[jar]) }
  claim @shelf == (old @shelf).with_item_at(pot, @shelf[pot])
  claim identical(self, Workshop {
    ..old self,
    jars: @jars,
    spotted: @spotted,
    shelf: @shelf,
    pots_opened: @pots_opened,
    trials: @trials,
  })

  if jar >= @jars.size or @jars[jar] is not none { fail Refusal.jar_taken }
  ink = @shelf[pot]
  strip = Strip(ink, solvent, is_broad: @has_broad_nib())
  if not @trials.has((ink, solvent)) { @trials.push((ink, solvent)) }
  @spotted = @spotted.plus(dyes_in(strip.grains))
  @jars[jar] = strip
  @shelf[pot] = ink_in_stream(@seed, @pots_opened)
  @pots_opened += 1
}

// Spots a strip with all of a bottle's dye, and hangs it in a jar. The water dries away.
pub fn Workshop.part_again(edit self, jar: Size, bottle: BottleNumber, solvent: Solvent) {
  spec dyes = (old @bottles)[bottle].dyes
  claim succeeds == (jar < old @jars.size and (old @jars)[jar] is none and dyes.total() > 0)

  // The strip starts with exactly the dye that left the bottle, whichever nib is in use.
  claim if succeeds {
    @jars[jar] is some(strip)
      and strip.ink is none
      and strip.solvent == solvent
      and strip.is_fresh()
      and every dye: Dye { amount_in(strip.grains, dye) == dyes.amount(dye) }
  }

  // Only that bottle and that jar change.
  claim if succeeds { @bottles == (old @bottles).with_item_at(bottle, Bottle {}) }
  claim if succeeds { @jars == (old @jars).with_item_at(jar, @jars[jar]) }
  claim identical(self, Workshop { ..old self, jars: @jars, bottles: @bottles })

  if jar >= @jars.size or @jars[jar] is not none { fail Refusal.jar_taken }
  if @bottles[bottle].dyes.total() == 0 { fail Refusal.no_dye }
  @jars[jar] = Strip.second_run(@bottles[bottle].dyes, solvent)
  @bottles[bottle] = Bottle {}
}

// Until the first order has been filled, a strip waits at its best and doesn't spoil. One that's
// been cut waits from then on, since its bands would crowd against the cut before it ever ripened.
fn Workshop.is_holding(self, strip: Strip) -> Bool {
  @book.is_empty() and (strip.is_ripe() or not strip.gaps.is_empty())
}

pub fn Workshop.stage_of(self, strip: Strip) -> Stage {
  spec has_color = strip.grains.any(grain => grain.dye != :soot)
  claim (result == :spent) == not has_color
  claim (result == :waiting) == (has_color and @book.is_empty() and is_cut_or_ripe(strip))

  stage = strip.stage()
  if stage != :spent and @is_holding(strip) { :waiting } else { stage }
}

pub fn Workshop.strips_developing(self) -> Int {
  @jars.count(jar => jar is some(strip) and not @is_holding(strip) and not strip.is_at_rest())
}

pub fn Workshop.is_developing(self) -> Bool { @strips_developing() > 0 }

pub fn Workshop.pass_time(edit self, milliseconds: u16) {
  claim identical(self, Workshop { ..old self, jars: @jars })

  // Every strip that isn't waiting for the first sale climbs, for just this long.
  claim @jars.size == old @jars.size
  claim every jar, contents in old @jars {
    if contents is some(strip) and not (@book.is_empty() and is_cut_or_ripe(contents)) {
      @jars[jar] == strip.developed(milliseconds)
    } else {
      @jars[jar] == contents
    }
  }

  // Before the first sale, an uncut strip stops short of crowding, if time comes in small steps.
  claim if @book.is_empty() and milliseconds <= 1000 {
    every jar, contents in old @jars {
      if contents is some(strip) and strip.is_clear_of_top() {
        @jars[jar] is some(later) and later.is_clear_of_top()
      }
    }
  }

  // The page stops its clock when nothing is developing, and only soot would have moved.
  claim if not old @is_developing() {
    every jar, contents in old @jars {
      if contents is some(strip) { @jars[jar] is some(later) and strip.has_same_colors(later) }
    }
  }

  for jar in 0..@jars.size {
    if @jars[jar] is some(strip) and @is_holding(strip) { continue }
    if edit @jars[jar] is some(strip) { strip.develop(milliseconds) }
  }
}

pub fn Workshop.has_seen(self, ink: Ink) -> Bool { @trials.any(((tried, _)) => tried == ink) }

// Cuts a piece out of a jar's strip, and returns the slot of the tray where it was put.
pub fn Workshop.cut(edit self, jar: Size, span: Span) -> TraySlot {
  claim succeeds
    == (jar < old @jars.size
      and (old @jars)[jar] is some(strip)
      and strip.dyes_between(span).total() > 0
      and (old @tray).any(slot => slot is none))
  claim if succeeds {
    (old @tray)[result] is none
      and (old @jars)[jar] is some(strip)
      and @tray[result]
        == Cutting { span, grains: strip.grains.filter(grain => grain.lies_in(span)) }
  }

  // The strip keeps the rest, just where it was.
  claim if succeeds {
    (old @jars)[jar] is some(whole)
      and @jars[jar] is some(rest)
      and rest.grains == whole.grains.filter(grain => not grain.lies_in(span))
      and rest.gaps == whole.gaps + [span]
      and (rest.ink, rest.solvent, rest.front) == (whole.ink, whole.solvent, whole.front)
  }

  // No other strip or cutting is touched, and nor is anything else.
  claim if succeeds { @jars == (old @jars).with_item_at(jar, @jars[jar]) }
  claim if succeeds { @tray == (old @tray).with_item_at(result, @tray[result]) }
  claim identical(self, Workshop { ..old self, jars: @jars, tray: @tray })

  if jar >= @jars.size { fail Refusal.no_strip }
  var strip = @jars[jar] else fail Refusal.no_strip
  if strip.dyes_between(span).total() == 0 { fail Refusal.blank_paper }
  slot = @tray.find_where(cutting => cutting is none) else fail Refusal.cut_needs_slot
  @tray[slot] = strip.cut(span)
  @jars[jar] = strip
  slot
}

// Counts a thing's dye as waste, and remembers it for "Put back". This is given just those two
// fields, since the workshop's dye doesn't add up again until the thing's place has been emptied.
fn throw_away(take discard: Discard, edit waste: Mix, edit last_discard: Discard?) {
  waste = waste.plus(discard.dyes())
  last_discard = discard
}

pub fn Workshop.discard_strip(edit self, jar: Size) {
  claim if jar < old @jars.size and (old @jars)[jar] is some(strip) {
    @jars == (old @jars).with_item_at(jar, none) and every dye: Dye {
      @waste.amount(dye) == old @waste.amount(dye) + amount_in(strip.grains, dye)
    }
  } else {
    identical(self, old self)
  }

  claim if jar < old @jars.size and (old @jars)[jar] is some(strip) {
    @last_discard == Discard.strip(jar, strip)
  }

  claim identical(self, Workshop {
    ..old self,
    jars: @jars,
    waste: @waste,
    last_discard: @last_discard,
  })

  if jar < @jars.size and @jars[jar] is some(strip) {
    throw_away(:strip(jar, strip), edit @waste, edit @last_discard)
    @jars[jar] = none
  }
}

pub fn Workshop.discard_cutting(edit self, slot: TraySlot) {
  claim @tray == (old @tray).with_item_at(slot, none)
  claim every dye: Dye {
    @waste.amount(dye)
      == old @waste.amount(dye)
        + if (old @tray)[slot] is some(cutting) { amount_in(cutting.grains, dye) } else { 0 }
  }

  claim if (old @tray)[slot] is some(cutting) {
    @last_discard == Discard.cutting(slot, cutting)
  } else {
    identical(self, old self)
  }

  claim identical(self, Workshop {
    ..old self,
    tray: @tray,
    waste: @waste,
    last_discard: @last_discard,
  })

  cutting = @tray[slot] else return
  throw_away(:cutting(slot, cutting), edit @waste, edit @last_discard)
  @tray[slot] = none
}

// All of a cutting's dye goes into the bottle, impurities and all.
pub fn Workshop.soak(edit self, slot: TraySlot, bottle: BottleNumber) {
  claim succeeds
    == ((old @tray)[slot] is some(cutting)
      and cutting.dyes().total() <= (old @bottles)[bottle].room())
  claim if succeeds {
    (old @tray)[slot] is some(cutting)
      and @bottles[bottle].dyes == (old @bottles)[bottle].dyes.plus(cutting.dyes())
  }

  claim @bottles[bottle].water == (old @bottles)[bottle].water
  claim @bottles == (old @bottles).with_item_at(bottle, @bottles[bottle])
  claim if succeeds { @tray == (old @tray).with_item_at(slot, none) }
  claim identical(self, Workshop { ..old self, tray: @tray, bottles: @bottles })

  cutting = @tray[slot] else fail Refusal.no_cutting
  @bottles[bottle] = @bottles[bottle].with_added(cutting.dyes()) else fail Refusal.bottle_full
  @tray[slot] = none
}

pub fn Workshop.set_water(edit self, bottle: BottleNumber, water: Amount) {
  spec dyes = (old @bottles)[bottle].dyes
  claim @bottles[bottle].dyes == dyes
  claim @bottles[bottle].water == min(water, capacity - dyes.total())
  claim @bottles == (old @bottles).with_item_at(bottle, @bottles[bottle])
  claim identical(self, Workshop { ..old self, bottles: @bottles })

  @bottles[bottle] = @bottles[bottle].with_water(water)
}

// Moves this much from one bottle to another, or all that there is if that's less.
pub fn Workshop.pour(edit self, from: BottleNumber, to: BottleNumber, volume: Amount) {
  spec giver = (old @bottles)[from]
  spec taker = (old @bottles)[to]
  spec moved = min(volume, giver.volume())
  claim succeeds == (from == to or moved <= taker.room())
  claim if from == to { identical(self, old self) }
  claim if succeeds and from != to {
    @bottles[from].volume() == giver.volume() - moved
      and @bottles[to].volume() == taker.volume() + moved
  }

  // Whatever leaves the one bottle arrives in the other, and nothing flows back.
  claim 0 <= giver.water - @bottles[from].water == @bottles[to].water - taker.water
  claim every dye: Dye {
    given = giver.dyes.amount(dye) - @bottles[from].dyes.amount(dye)
    given >= 0 and @bottles[to].dyes.amount(dye) == taker.dyes.amount(dye) + given
  }

  // It's a fair sample, so pouring can't leave the impurities behind.
  claim if succeeds and from != to {
    every dye: Dye {
      given = giver.dyes.amount(dye) - @bottles[from].dyes.amount(dye)
      is_fair_share(given, giver.dyes.amount(dye), moved, giver.volume())
    }
  }

  claim @bottles == (old @bottles).with_item_at(from, @bottles[from]).with_item_at(to, @bottles[to])
  claim identical(self, Workshop { ..old self, bottles: @bottles })

  if from == to { return }
  var source = @bottles[from]
  sample = source.draw_off(volume)
  @bottles[to] =
    @bottles[to].with_added(sample.dyes, water: sample.water) else fail Refusal.bottle_full
  @bottles[from] = source
}

pub fn Workshop.rinse(edit self, bottle: BottleNumber) {
  claim @bottles == (old @bottles).with_item_at(bottle, Bottle {})
  claim every dye: Dye {
    @waste.amount(dye) == old @waste.amount(dye) + (old @bottles)[bottle].dyes.amount(dye)
  }

  claim if (old @bottles)[bottle].is_empty() {
    identical(self, old self)
  } else {
    @last_discard == Discard.bottle(bottle, (old @bottles)[bottle])
  }

  claim identical(self, Workshop {
    ..old self,
    bottles: @bottles,
    waste: @waste,
    last_discard: @last_discard,
  })

  if @bottles[bottle].is_empty() { return }
  throw_away(:bottle(bottle, @bottles[bottle]), edit @waste, edit @last_discard)
  @bottles[bottle] = Bottle {}
}

// Takes the last thing that was thrown away out of the waste, and says where it went.
pub fn Workshop.put_back(edit self) -> Placement {
  spec before = old self
  claim succeeds == match before.last_discard {
    none => false
    some(:strip(_, _)) => before.jars.any(jar => jar is none)
    some(:cutting(_, _)) => before.tray.any(slot => slot is none)
    some(:bottle(_, _)) => before.bottles.has(Bottle {})
  }

  // It comes back just as it was, to its own place if that's empty, and nothing else is touched.
  claim if succeeds and before.last_discard is some(:strip(home, strip)) {
    result is :jar(from, place)
      and from == home
      and is_place_for(place, home, before.jars, none)
      and @jars == before.jars.with_item_at(place, strip)
      and identical(self, Workshop { ..before, jars: @jars, waste: @waste, last_discard: none })
  }

  claim if succeeds and before.last_discard is some(:cutting(home, cutting)) {
    result is :slot(from, place)
      and from == home
      and is_place_for(place, home, before.tray, none)
      and @tray == before.tray.with_item_at(place, cutting)
      and identical(self, Workshop { ..before, tray: @tray, waste: @waste, last_discard: none })
  }

  claim if succeeds and before.last_discard is some(:bottle(home, bottle)) {
    result is :bottle(from, place)
      and from == home
      and is_place_for(place, home, before.bottles, Bottle {})
      and @bottles == before.bottles.with_item_at(place, bottle)
      and identical(self, Workshop {
        ..before,
        bottles: @bottles,
        waste: @waste,
        last_discard: none,
      })
  }

  claim if succeeds and before.last_discard is some(discard) {
    every dye: Dye {
      @waste.amount(dye) == before.waste.amount(dye) - discard.dyes().amount(dye)
    }
  }

  // Nothing that the player has made since is replaced, moved or mixed with it.
  claim every jar, contents in before.jars { contents is none or @jars[jar] == contents }
  claim every slot, contents in before.tray { contents is none or @tray[slot] == contents }
  claim every number, bottle in before.bottles { bottle.is_empty() or @bottles[number] == bottle }

  discard = @last_discard else fail Refusal.nothing_to_put_back
  placement = match discard {
    :strip(home, strip) => {
      jar = place_for(home, @jars, none) else fail Refusal.put_back_needs_jar
      @jars[jar] = strip
      Placement.jar(home, jar)
    }
    :cutting(home, cutting) => {
      slot = place_for(home, @tray, none) else fail Refusal.put_back_needs_slot
      @tray[slot] = cutting
      Placement.slot(home, slot)
    }
    :bottle(home, bottle) => {
      number = place_for(home, @bottles, Bottle {}) else fail Refusal.put_back_needs_bottle
      @bottles[number] = bottle
      Placement.bottle(home, number)
    }
  }

  @waste = @waste.minus(discard.dyes())
  @last_discard = none
  placement
}

// Whether this place is empty, and is either the thing's own or, with that taken, the first that
// is.
spec fn is_place_for<T: Equal>(place: Int, home: Int, places: [T], empty: T) -> Bool {
  0 <= place < places.size
    and places[place] == empty
    and if 0 <= home < places.size and places[home] == empty {
      place == home
    } else {
      every earlier in 0..place { places[earlier] != empty }
    }
}

// A thing's own place may have been filled since, and throwing away what's there would forget it.
fn place_for<T: Equal>(home: Size, places: [T], empty: T) -> Size? {
  if home < places.size and places[home] == empty { home } else { places.find(empty) }
}

pub fn Workshop.has_every_shade(self) -> Bool {
  claim result == every shade in Shade.all {
    any swatch in @book { swatch.order.shade() == shade }
  }

  Shade.all.all(shade => @book.any(swatch => swatch.order.shade() == shade))
}

// Hands over the whole bottle. The next customer takes this one's place.
pub fn Workshop.deliver(edit self, order: Order, bottle: BottleNumber) -> Swatch {
  spec offered = (old @bottles)[bottle]
  claim succeeds
    == ((old @orders).has(order)
      and offered.volume() >= order.quantity()
      and order.match_of(offered) >= 90)
  claim if succeeds {
    @book == old @book + [result] and result.order == order and result.bottle == offered
  }

  claim if succeeds {
    result.paid == order.payment(order.match_of(offered)) and @coins == old @coins + result.paid
  }

  // Nobody pays twice, and no bottle is sold twice.
  claim if (old @book).any(swatch => swatch.order == order) { fails }
  claim if succeeds { @bottles == (old @bottles).with_item_at(bottle, Bottle {}) }

  // The next order by number takes this one's place, and the others stay where they are.
  claim if succeeds {
    next = Order { number: old @next_order }
    @orders == (old @orders).map(open => if open == order { next } else { open })
      and @next_order == old @next_order + 1
  }

  claim identical(self, Workshop {
    ..old self,
    bottles: @bottles,
    orders: @orders,
    next_order: @next_order,
    book: @book,
    coins: @coins,
  })

  place = @orders.find(order) else fail Refusal.order_closed
  if not order.accepts(@bottles[bottle]) { fail Refusal.not_accepted }
  swatch = Swatch {
    order,
    bottle: @bottles[bottle],
    paid: order.payment(order.match_of(@bottles[bottle])),
  }

  @book.push(swatch)
  @coins += swatch.paid
  @bottles[bottle] = Bottle {}
  @orders[place] = Order { number: @next_order }
  @next_order += 1
  swatch
}

pub fn Workshop.for_sale(self) -> Upgrade? {
  claim every upgrade: Upgrade { (result == upgrade) == (Int(upgrade) == @upgrades_bought) }

  Upgrade.all.get(@upgrades_bought)
}

fn Workshop.has_broad_nib(self) -> Bool {
  claim result == (@for_sale() is none | some(:fifth_jar))

  @upgrades_bought > Int(Upgrade.broad_nib)
}

pub fn Workshop.buy(edit self, upgrade: Upgrade) {
  claim succeeds == (old @for_sale() == upgrade and old @coins >= upgrade.price)
  claim if succeeds { @coins == old @coins - upgrade.price }

  // What's paid for is handed over, and is never for sale again.
  claim if succeeds { @upgrades_bought == old @upgrades_bought + 1 }
  claim if succeeds {
    @jars == if upgrade == :broad_nib { old @jars } else { old @jars + [none] }
  }

  claim identical(self, Workshop {
    ..old self,
    jars: @jars,
    coins: @coins,
    spent: @spent,
    upgrades_bought: @upgrades_bought,
  })

  if @for_sale() != upgrade { fail Refusal.not_for_sale }
  if @coins < upgrade.price { fail Refusal.too_poor }
  @coins -= upgrade.price
  @spent += upgrade.price
  @upgrades_bought += 1
  if upgrade is :fourth_jar | :fifth_jar { @jars.push(none) }
}
