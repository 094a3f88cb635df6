// Turns the time between the screen's frames into whole milliseconds for the ink.

// Time runs this many times slower in the middle of a cut, so that a band can be aimed at.
const slowing = 4

// A hidden tab gets no frames, so a longer gap than this many microseconds counts as a short one.
const longest_frame = 250_000

// The nanoseconds that the ink has been due in all, and the milliseconds that it has been given.
pub type Stopwatch { due: Int, given: Int }
  // At any frame rate, the ink is never ahead of its due, or a whole millisecond behind it.
  claim 0 <= @due - @given * 1_000_000 < 1_000_000

pub fn Stopwatch.new() -> Stopwatch { Stopwatch { due: 0, given: 0 } }

// Counts a frame that took this long, and returns how many milliseconds the ink should climb for.
pub fn Stopwatch.tick(edit self, microseconds: Size, is_cutting: Bool) -> u16 {
  claim @due == old @due + min(microseconds, 250_000) * if is_cutting { 250 } else { 1000 }
  claim @given == old @given + result and result <= 250

  @due += min(microseconds, longest_frame) * 1000 / if is_cutting { slowing } else { 1 }
  milliseconds = @due.floor_div(1_000_000) - @given
  @given += milliseconds
  u16(milliseconds)
}
