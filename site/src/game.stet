// The game that's being played. Every change to the workshop is made here, and saved.
import storage
import widgets/toasts
import ./sound
import ./rules/bottle { dropper_size }
import ./rules/choice { Choice }
import ./rules/ink { Solvent }
import ./rules/order { Order, stars_for }
import ./rules/scissors { Gesture, Scissors, make_gesture }
import ./rules/strip { Span }
import ./rules/upgrade { Upgrade }
import ./rules/workshop { BottleNumber, PotNumber, Refusal, TraySlot, Workshop, letter_of }

// What can be laid over the workshop. Time stands still behind it.
pub type Overlay = book | help

live saved = storage.slot("workshop", Workshop(0), on.outside_change: follow_other_tab())

// A pause that the player asked for lasts through a reload, and holds in every tab. A tab that
// hears of a resume stays paused, since only one plays at a time.
live asked_to_pause = storage.slot("paused", false, on.outside_change: @is_paused = true)

// If the page opens on a save that it can't read, there's no game until the player has given that
// save up, or another tab has saved one.
pub var has_game = not @saved.is_unreadable

pub var workshop = @saved.found else new_workshop()
var choice = Choice()
pub var scissors: Scissors? = none
pub var overlay: Overlay? = none

// Someone who comes back to strips in mid-climb gets a moment to look at them first.
pub var is_paused: Bool = @saved.found is not none
  and (@asked_to_pause.value or (not @workshop.book.is_empty() and @workshop.is_developing()))

// The workshop changes in every frame. A view that reads these is only drawn when they do.
pub live tray = @workshop.tray
pub live bottles = @workshop.bottles
pub live chosen_bottle = @choice.bottle
pub live bottle = @bottles[@chosen_bottle]
pub live orders = @workshop.orders
pub live book = @workshop.book
pub live coins = @workshop.coins
pub live chosen_ink = @choice.ink(@workshop)

tested claim if @chosen_ink is :bottle(_, dyes) { dyes.total() > 0 }

fn new_workshop() -> Workshop { Workshop.opening(u32(Random.below(1_000_000_000))) }

pub fn save() { @saved.set(@workshop) }

// Only one tab plays at a time. The others show what it has saved, and wait.
fn follow_other_tab() {
  @workshop = @saved.found else return
  @has_game = true
  @scissors = none
  @is_paused = true
  @choice.keep_up_with(@workshop)
}

// A tab that the browser had frozen wasn't told of saves meanwhile, and would save over them.
task catch_up {
  loop {
    await Window.wait_for(["visibilitychange", "pageshow"])
    @saved.read_again()
    @asked_to_pause.read_again()
  }
}

fn explain(refusal: Refusal) { toasts.show(refusal.message, kind: :warning) }

pub fn start_over() { begin_new_game() }

// The player hasn't agreed to lose a game that another tab has only just saved.
pub fn give_up_unreadable_save() {
  @saved.read_again()
  if not @has_game { begin_new_game() }
}

fn begin_new_game() {
  @workshop = new_workshop()
  @has_game = true
  @choice = Choice()
  @scissors = none
  @overlay = none
  set_paused(false)
  save()
}

// A strip is saved as it stops, so that a reload finds it there. The clock may stop with it.
pub fn pass_time(milliseconds: u16) {
  were_developing = @workshop.strips_developing()
  @workshop.pass_time(milliseconds)
  if @workshop.strips_developing() < were_developing { save() }
}

pub fn toggle_pause() {
  set_paused(not @is_paused)
  save()
}

fn set_paused(is_paused: Bool) {
  @is_paused = is_paused
  @asked_to_pause.set(is_paused)
}

pub fn open(overlay: Overlay) { @overlay = overlay }
pub fn close() { @overlay = none }

pub fn choose_pot(pot: PotNumber) { @choice.pick_pot(pot) }
pub fn choose_bottle(number: BottleNumber) { @choice.pick_bottle(number) }

pub fn choose_bottle_as_ink() {
  @choice.pick_bottle_as_ink()
  if @workshop.jars.all(jar => jar is not none) {
    toasts.show("Throw away a strip to free a jar.", kind: :warning)
  }
}

// Any move may have left the chosen bottle with no dye.
fn finish_move() {
  @choice.keep_up_with(@workshop)
  save()
}

pub fn spot(jar: Size, solvent: Solvent) {
  claim after Workshop.hang returned _ { save called }
  claim after Workshop.part_again returned _ { save called }

  match @chosen_ink {
    :pot(pot, _) => @workshop.hang(jar, pot, solvent) catch refusal { return explain(refusal) }
    :bottle(number, _) => @workshop.part_again(jar, number, solvent) catch refusal {
      return explain(refusal)
    }
  }

  finish_move()
  sound.splash()
}

pub fn discard_strip(jar: Size) {
  claim after Workshop.discard_strip returned _ { save called }

  use_scissors(jar, :cancel)
  @workshop.discard_strip(jar)
  finish_move()
}

pub fn discard_cutting(slot: TraySlot) {
  claim after Workshop.discard_cutting returned _ { save called }

  @workshop.discard_cutting(slot)
  finish_move()
}

pub fn use_scissors(jar: Size, gesture: Gesture) {
  if make_gesture(edit @scissors, jar, gesture) is some(span) { cut(jar, span) }
}

fn cut(jar: Size, span: Span) {
  claim after Workshop.cut returned _ { save called }

  _ = @workshop.cut(jar, span) catch refusal { return explain(refusal) }
  finish_move()
  sound.snip()
}

pub fn soak(slot: TraySlot) {
  claim after Workshop.soak returned _ { save called }

  @workshop.soak(slot, @chosen_bottle) catch refusal { return explain(refusal) }
  finish_move()
  sound.drip()
}

pub fn drip_from(source: BottleNumber) {
  claim after Workshop.pour returned _ { save called }

  @workshop.pour(source, @chosen_bottle, dropper_size) catch refusal { return explain(refusal) }
  finish_move()
  sound.drip()
}

pub fn set_water(amount: Int) {
  claim after Workshop.set_water returned _ { save called }

  @workshop.set_water(@chosen_bottle, max(amount, 0))
  finish_move()
}

pub fn rinse() {
  claim after Workshop.rinse returned _ { save called }

  @workshop.rinse(@chosen_bottle)
  finish_move()
  sound.splash()
}

pub fn put_back() {
  claim after Workshop.put_back returned _ { save called }

  placement = @workshop.put_back() catch refusal { return explain(refusal) }
  finish_move()

  // A thing that couldn't go back to its own place has to be pointed out.
  toasts.show(match placement {
    :jar(home, now) if now != home => "Jar {home + 1} is taken, so the strip is in jar {now + 1}."
    :slot(home, now) if now != home =>
      "Its place is taken, so the cutting is in place {now + 1} of the tray."
    :bottle(home, now) if now != home =>
      "Bottle {letter_of(home)} isn't empty, so it's all in bottle {letter_of(now)}."
    else => return
  })
}

pub fn deliver(order: Order) {
  claim after Workshop.deliver returned _ { save called }

  was_complete = @workshop.has_every_shade()
  swatch = @workshop.deliver(order, @chosen_bottle) catch refusal { return explain(refusal) }
  finish_move()
  sound.chime(stars_for(swatch.closeness()))
  if @workshop.has_every_shade() and not was_complete { return open(:book) }

  tip = swatch.paid - order.shade().price
  payment = if tip > 0 { "{swatch.paid} coins, with a tip of {tip}" } else { "{swatch.paid} coins" }
  toasts.show(
    "{order.shade().label} joins your swatch book. You're paid {payment}.",
    kind: :success,
  )
}

pub fn buy(upgrade: Upgrade) {
  claim after Workshop.buy returned _ { save called }

  @workshop.buy(upgrade) catch refusal { return explain(refusal) }
  finish_move()
  sound.chime(2)
  toasts.show("{upgrade.label} is yours.", kind: :success)
}
