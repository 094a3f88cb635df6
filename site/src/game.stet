// The game that's being played, and the clock that drives it.
import widgets/toasts
import ./rules/dye { milliliter }
import ./rules/ink { Solvent }
import ./rules/order { Order }
import ./rules/scissors { Scissors }
import ./rules/strip { Mark }
import ./rules/workshop { BottleNumber, PotNumber, Refusal, TraySlot, Workshop }

// Time runs this many times slower in the middle of a cut, so that a band can be aimed at.
const slowing = 4.0

pub const dropper_size = milliliter / 2

pub var workshop = Workshop.opening(u32.wrap(Random.below(1_000_000_000)))
pub var chosen_pot: PotNumber = 0
pub var chosen_bottle: BottleNumber = 0
pub var scissors: Scissors? = none

pub live tray = @workshop.tray
pub live bottles = @workshop.bottles
pub live bottle = @bottles[@chosen_bottle]
pub live orders = @workshop.orders
pub live coins = @workshop.coins
pub live chosen_ink = @workshop.shelf[@chosen_pot]

task keep_time {
  var last_frame = await Window.next_frame()
  loop {
    now = await Window.next_frame()

    // A hidden tab gets no frames, so a long gap counts as a short one.
    passed = min(now - last_frame, 250.0)
      / if @scissors?.is_cutting() == true { slowing } else { 1.0 }
    last_frame = now
    @workshop.pass_time(u16(passed.round().to_int_clamped(0, 250)))
  }
}

fn explain(refusal: Refusal) { toasts.show(refusal.message, kind: :warning) }

pub fn choose_pot(pot: PotNumber) { @chosen_pot = pot }

pub fn hang(jar: Size, solvent: Solvent) {
  @workshop.hang(jar, @chosen_pot, solvent) catch refusal { explain(refusal) }
}

pub fn discard_strip(jar: Size) {
  put_down_scissors(jar)
  @workshop.discard_strip(jar)
}

pub fn discard_cutting(slot: TraySlot) { @workshop.discard_cutting(slot) }

pub fn aim(jar: Size, mark: Mark) {
  if @scissors?.jar != jar { @scissors = Scissors(jar, mark) }
  if edit @scissors is some(scissors) { scissors.move_to(mark) }
}

pub fn press_scissors(jar: Size) {
  if edit @scissors is some(scissors) and scissors.jar == jar { scissors.press() }
}

pub fn release_scissors(jar: Size) {
  if edit @scissors is some(scissors) and scissors.jar == jar and scissors.release() is some(span) {
    _ = @workshop.cut(jar, span) catch refusal { explain(refusal) }
  }
}

pub fn put_down_scissors(jar: Size) {
  if @scissors?.jar == jar { @scissors = none }
}

pub fn choose_bottle(number: BottleNumber) { @chosen_bottle = number }

pub fn soak(slot: TraySlot) {
  @workshop.soak(slot, @chosen_bottle) catch refusal { explain(refusal) }
}

pub fn drip_from(source: BottleNumber) {
  @workshop.pour(source, @chosen_bottle, dropper_size) catch refusal { explain(refusal) }
}

pub fn set_water(amount: Int) { @workshop.set_water(@chosen_bottle, max(amount, 0)) }

pub fn rinse() { @workshop.rinse(@chosen_bottle) }

pub fn deliver(order: Order) {
  swatch = @workshop.deliver(order, @chosen_bottle) catch refusal { return explain(refusal) }
  tip = swatch.paid - order.shade().price
  payment = if tip > 0 { "{swatch.paid} coins, with a tip of {tip}" } else { "{swatch.paid} coins" }
  toasts.show(
    "{order.shade().label} joins your swatch book. You're paid {payment}.",
    kind: :success,
  )
}
