test "every ink looks dark and muddy" (ink: Ink) {
  (lightness, a, b) = ink.color().to_oklab()
  expect lightness < 0.45 and a.hypot(b) < 0.09
}

// A brown is a dark orange, whose green lies well between its blue and its red.
test "every pot is black or brown" (ink: Ink) {
  (red, green, blue) = (Int(ink.color().red()), Int(ink.color().green()), Int(ink.color().blue()))
  is_black = max(red, max(green, blue)) - min(red, min(green, blue)) <= 4 and red <= 30
  is_brown = blue < red < 90 and 35 <= (green - blue) * 100 / (red - blue) <= 65
  expect is_black or is_brown
}

test "each round of the stream brings every ink" (seed: u32, round: u16) {
  inks = List.filled_by(6, turn => ink_in_stream(seed, Int(round) * 6 + turn))
  expect Ink.all.all(ink => inks.has(ink))
}
