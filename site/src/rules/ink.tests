test "every ink looks dark and muddy" (ink: Ink) {
  (lightness, a, b) = ink.color().to_oklab()
  expect lightness < 0.45 and a.hypot(b) < 0.09
}

test "each round of the stream brings every ink" (seed: u32, round: u16) {
  inks = List.filled_by(6, turn => ink_in_stream(seed, Int(round) * 6 + turn))
  expect Ink.all.all(ink => inks.has(ink))
}
