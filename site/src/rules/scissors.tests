fn Scissors.tap(edit self, mark: Mark) -> Span? {
  @move_to(mark)
  @press()
  @release()
}

fn Scissors.drag(edit self, from: Mark, to: Mark) -> Span? {
  @move_to(from)
  @press()
  @move_to(to)
  @release()
}

test "a drag cuts between its ends, and so do two taps" {
  var scissors = Scissors(0, 50)
  expect scissors.drag(70, 40) == Span { low: 40, high: 70 } and not scissors.is_cutting()
  expect scissors.tap(20) is none and scissors.is_cutting()
  expect scissors.tap(21) == Span { low: 20, high: 21 } and not scissors.is_cutting()
}

test "a stray tap is forgotten by a drag, or by a second tap in the same place" {
  var scissors = Scissors(0, 50)
  expect scissors.tap(5) is none
  expect scissors.drag(60, 80) == Span { low: 60, high: 80 }
  expect scissors.tap(5) is none and scissors.tap(5) is none and not scissors.is_cutting()
}

test "a shaky tap is still a tap, and a release with no press is nothing" {
  var scissors = Scissors(0, 50)
  expect scissors.release() is none and not scissors.is_cutting()
  expect scissors.drag(30, 31) is none and scissors.first_cut == 31
}
