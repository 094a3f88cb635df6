// The game that's being played, and the clock that drives it.
import widgets/toasts
import ./rules/ink { Solvent }
import ./rules/workshop { PotNumber, Refusal, Workshop }

pub var workshop = Workshop.opening(u32.wrap(Random.below(1_000_000_000)))
pub var chosen_pot: PotNumber = 0
pub live chosen_ink = @workshop.shelf[@chosen_pot]

task keep_time {
  var last_frame = await Window.next_frame()
  loop {
    now = await Window.next_frame()

    // A hidden tab gets no frames, so a long gap counts as a short one.
    milliseconds = (now - last_frame).to_int_clamped(0, 250)
    last_frame = if milliseconds == 250 { now } else { last_frame + F64(milliseconds) }
    @workshop.pass_time(u16(milliseconds))
  }
}

fn explain(refusal: Refusal) { toasts.show(refusal.message, kind: :warning) }

pub fn choose_pot(pot: PotNumber) { @chosen_pot = pot }

pub fn hang(jar: Size, solvent: Solvent) {
  @workshop.hang(jar, @chosen_pot, solvent) catch refusal { explain(refusal) }
}

pub fn discard_strip(jar: Size) { @workshop.discard_strip(jar) }
