fn at(mark: Mark, tool: Tool = :mouse) -> Point { Point { tool, mark } }

fn Scissors.tap(edit self, mark: Mark) -> Span? {
  @press_at(at(mark))
  @release()
}

fn Scissors.drag(edit self, from: Mark, to: Mark) -> Span? {
  @press_at(at(from))
  @move_to(at(to))
  @release()
}

test "a drag cuts between its ends, and so do two taps" {
  var scissors = Scissors { jar: 0, blade: 50 }
  expect scissors.drag(70, 40) == Span { low: 40, high: 70 } and not scissors.is_cutting()
  expect scissors.tap(20) is none and scissors.is_cutting()
  expect scissors.tap(21) == Span { low: 20, high: 21 } and not scissors.is_cutting()
}

test "a stray tap is forgotten by a drag, or by a second tap in the same place" {
  var scissors = Scissors { jar: 0, blade: 50 }
  expect scissors.tap(5) is none
  expect scissors.drag(60, 80) == Span { low: 60, high: 80 }
  expect scissors.tap(5) is none and scissors.tap(5) is none and not scissors.is_cutting()
}

test "a shaky tap is still a tap, and a release with no press is nothing" {
  var scissors = Scissors { jar: 0, blade: 50 }
  expect scissors.release() is none and not scissors.is_cutting()
  expect scissors.drag(30, 31) is none and scissors.first_cut == 31
}

// The scissors once this tool has tapped the first jar's strip at 69 mm.
fn after_first_tap(tool: Tool) -> Scissors? {
  var held: Scissors? = none
  for gesture in [Gesture.press(at(69, tool: tool)), :release] {
    _ = make_gesture(edit held, 0, gesture)
  }

  held
}

test "a first cut outlasts a finger or a stylus leaving the strip, but not a mouse" {
  (tool, reported_as, is_kept) = each(
    (Tool.finger, Tool.finger, true),
    (Tool.stylus, Tool.stylus, true),
    (Tool.stylus, Tool.mouse, true),
    (Tool.mouse, Tool.mouse, false),
  )
  var held = after_first_tap(tool)
  expect make_gesture(edit held, 0, :leave(reported_as, tool)) is none
  expect if is_kept { held?.first_cut == 69 } else { held is none }
}

test "only a stylus can pass over another strip and keep its first cut, and not if it presses" {
  tool = each(Tool.all)
  var held = after_first_tap(tool)
  for gesture in [Gesture.move(at(50, tool: tool)), :release] {
    _ = make_gesture(edit held, 1, gesture)
  }

  expect (held?.first_cut == 69) == (tool == :stylus)
  _ = make_gesture(edit held, 1, :press(at(50, tool: tool)))
  expect held?.jar == 1 and held?.first_cut is none
}
