// A pair of scissors over a strip. One drag makes both cuts, and so do two taps or two key presses.
import ./strip { Mark, Span }

// A mouse that wanders less than this many millimeters has still tapped.
const drag_threshold = 2

// So has a finger or a stylus that strays no more than 12 pixels up or down, whatever the strip's
// size. The thousandth allows for the browser's rounding of the two positions.
const tap_reach = 12.001

pub type Scissors {
  pub readonly jar: Size,
  pub readonly blade: Mark,
  pub readonly first_cut: Mark? = none,
  pressed_at: Mark? = none,
  // How far down the window a finger or a stylus landed, until it's lifted or begins to drag.
  tap_y: F64? = none,
}

pub fn Scissors.new(jar: Size, blade: Mark) -> Scissors { Scissors { jar, blade } }

pub fn Scissors.is_cutting(self) -> Bool { @first_cut is not none or @pressed_at is not none }

// What would be cut out if the scissors closed now.
pub fn Scissors.span(self) -> Span? { Span.between(try @first_cut, @blade) }

pub fn Scissors.move_to(edit self, mark: Mark) {
  @blade = mark
  if @pressed_at is some(start) and (mark - start).abs() >= drag_threshold { @first_cut = start }
}

// Follows a pointer that's over `mark`, and `y` pixels down the window.
pub fn Scissors.follow(edit self, mark: Mark, y: F64) {
  claim if old @tap_y is some(landed) and (y - landed).abs() <= 12.0 { identical(self, old self) }

  // A touch that strays further is a drag from where it landed, however little paper it has
  // covered.
  claim if old @tap_y is some(landed) and (y - landed).abs() >= 12.01 {
    @first_cut == old @pressed_at and @blade == mark and @tap_y is none
  }

  if @tap_y is some(landed) {
    if (y - landed).abs() <= tap_reach { return }
    @first_cut = @pressed_at
    @tap_y = none
  }

  @move_to(mark)
}

// Only a finger or a stylus gives a `tap_y`.
pub fn Scissors.press(edit self, tap_y: F64? = none) {
  claim identical(@tap_y, tap_y)

  @pressed_at = @blade
  @tap_y = tap_y
}

// Returns the paper to cut out, if this was the second cut.
pub fn Scissors.release(edit self) -> Span? {
  _ = try @pressed_at.take()
  span = @span()
  @tap_y = none
  @first_cut = if @first_cut is none { @blade } else { none }
  span
}

// A tap is made where it landed. So a first tap cuts nothing out, and a second cuts out just what
// lies between the two. Slides don't come into it, since `follow` claims that they change nothing.
pub proof fn a_tap_is_made_where_it_landed(before: Scissors, mark: Mark, y: F64) {
  require before.pressed_at is none

  spec outcome = tapped(before, mark, y)
  claim match before.first_cut {
    none => outcome.0 is none and outcome.1.first_cut == mark
    some(first) => outcome.0 == Span.between(first, mark) and not outcome.1.is_cutting()
  }
}

spec fn tapped(before: Scissors, mark: Mark, y: F64) -> (Span?, Scissors) {
  var scissors = before
  scissors.move_to(mark)
  scissors.press(tap_y: y)
  span = scissors.release()
  (span, scissors)
}
