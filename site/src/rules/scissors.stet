// A pair of scissors over a strip. One drag makes both cuts, and so do two taps or two key presses.
import ./strip { Mark, Span }

// A press that wanders less than this many millimeters is still a tap.
const drag_threshold = 2

pub type Scissors {
  pub readonly jar: Size,
  pub readonly blade: Mark,
  pub readonly first_cut: Mark? = none,
  pressed_at: Mark? = none,
}

pub fn Scissors.new(jar: Size, blade: Mark) -> Scissors { Scissors { jar, blade } }

pub fn Scissors.is_cutting(self) -> Bool { @first_cut is not none or @pressed_at is not none }

// What would be cut out if the scissors closed now.
pub fn Scissors.span(self) -> Span? { Span.between(try @first_cut, @blade) }

pub fn Scissors.move_to(edit self, mark: Mark) {
  @blade = mark
  if @pressed_at is some(start) and (mark - start).abs() >= drag_threshold { @first_cut = start }
}

pub fn Scissors.press(edit self) { @pressed_at = @blade }

// Returns the paper to cut out, if this was the second cut.
pub fn Scissors.release(edit self) -> Span? {
  _ = try @pressed_at.take()
  span = @span()
  @first_cut = if @first_cut is none { @blade } else { none }
  span
}
