// A pair of scissors over a strip, and all that a gesture does with them. One drag makes both cuts,
// and so do two taps or two key presses.
import ./strip { Mark, Span }

// A mouse that wanders less than this many millimeters has still tapped.
const drag_threshold = 2

// So has a finger or a stylus that strays no more than 12 pixels up or down, whatever the strip's
// size. The thousandth allows for the browser's rounding of the two positions.
const tap_reach = 12.001

// A tool that's shaky slides about in the middle of a tap, without the player meaning it to.
pub table Tool | is_shaky: Bool {
  keys         | false
  mouse        | false
  finger       | true
  stylus       | true
}

// Where a tool is. `y` is in pixels down the window, which the keys have no use for.
pub data Point { tool: Tool, mark: Mark, y: F64 = 0.0 }

// What the player does over one strip.
pub type Gesture =
  | move(Point)
  | press(Point)
  | release
  | leave(tool: Tool, last_pressed_by: Tool?)
  | cancel

// Where a tool came down, and whether a shaky one has since gone too far to be tapping.
type Press { landed: Point, has_strayed: Bool = false }

pub type Scissors {
  pub readonly jar: Size,
  pub readonly blade: Mark,
  pub readonly first_cut: Mark? = none,
  press: Press? = none,
}

pub fn Scissors.is_cutting(self) -> Bool { @first_cut is not none or @press is not none }

// What would be cut out if the scissors closed now.
pub fn Scissors.span(self) -> Span? { Span.between(try @first_cut, @blade) }

// Makes a gesture over this jar's strip, and returns the paper to cut out if it made a second cut.
pub fn make_gesture(edit held: Scissors?, jar: Size, gesture: Gesture) -> Span? {
  claim if result is not none { gesture is :release and (old held)?.jar == jar }

  if held?.jar != jar { bring_over(edit held, jar, gesture) }
  edit scissors = held else return none
  if scissors.jar != jar { return none }
  match gesture {
    :move(point) => scissors.move_to(point)
    :press(point) => scissors.press_at(point)
    :release => return scissors.release()
    :leave(tool, last_pressed_by) => if not scissors.stay_for(tool, last_pressed_by) { held = none }
    :cancel => held = none
  }

  none
}

// There's one pair of scissors, so bringing them to a strip drops a cut that was begun on another.
fn bring_over(edit held: Scissors?, jar: Size, gesture: Gesture) {
  match gesture {
    // A stylus may hover over this strip between its two taps on another.
    :move(point) if point.tool == :stylus and held?.is_cutting() == true => {}
    :move(point) | :press(point) => held = Scissors { jar, blade: point.mark }
    else => {}
  }
}

// Whether the scissors stay on the strip as this tool leaves it. A finger or a stylus is lifted
// away between two taps. Chromium may report that a stylus has left as if it were a mouse, so that
// goes by what last pressed on the strip.
fn Scissors.stay_for(self, tool: Tool, last_pressed_by: Tool?) -> Bool {
  tool == :finger or (last_pressed_by == :stylus and @is_cutting())
}

fn Scissors.press_at(edit self, point: Point) {
  claim identical(self, Scissors { ..old self, blade: point.mark, press: Press { landed: point } })

  @blade = point.mark
  @press = Press { landed: point }
}

// A drag makes its first cut where it landed. Until a press has become one, a shaky tool leaves the
// blade there too.
fn Scissors.move_to(edit self, point: Point) {
  spec is_touch = point.tool is :finger | :stylus

  // A touch that keeps within 12 pixels changes nothing.
  claim if is_touch and old @press is some(press) and not press.has_strayed {
    if (point.y - press.landed.y).abs() <= 12.0 { identical(self, old self) }
  }

  // One that strays further is a drag from where it landed, however little paper it has covered,
  // and stays one if it comes back.
  claim if is_touch and old @press is some(press) {
    if press.has_strayed or (point.y - press.landed.y).abs() >= 12.01 {
      @first_cut == press.landed.mark
        and @blade == point.mark
        and identical(@press, some(Press { ..press, has_strayed: true }))
    }
  }

  if edit @press is some(press) {
    if press.drags_to(point) {
      @first_cut = press.landed.mark
    } else if point.tool.is_shaky {
      return
    }
  }

  @blade = point.mark
}

// Whether a press that has come to this point is a drag, and not a tap.
fn Press.drags_to(edit self, point: Point) -> Bool {
  if not point.tool.is_shaky { return (point.mark - @landed.mark).abs() >= drag_threshold }
  if (point.y - @landed.y).abs() > tap_reach { @has_strayed = true }
  @has_strayed
}

// Makes a cut at the blade, and returns the paper to cut out if that was the second.
fn Scissors.release(edit self) -> Span? {
  _ = try @press.take()
  span = @span()
  @first_cut = if @first_cut is none { @blade } else { none }
  span
}

// A tap is made where it landed. So a first tap cuts nothing out, and a second cuts out just what
// lies between the two. Slides don't come into it, since `move_to` claims that they change nothing.
pub proof fn a_tap_is_made_where_it_landed(before: Scissors?, jar: Size, point: Point) {
  spec outcome = tapped(before, jar, point)
  claim outcome.1 is some(after)
    and if before is some(held) and held.jar == jar and held.first_cut is some(first) {
      outcome.0 == Span.between(first, point.mark) and not after.is_cutting()
    } else {
      outcome.0 is none and after.first_cut == point.mark
    }
}

spec fn tapped(before: Scissors?, jar: Size, point: Point) -> (Span?, Scissors?) {
  var held = before
  _ = make_gesture(edit held, jar, :press(point))
  span = make_gesture(edit held, jar, :release)
  (span, held)
}
