type FrameRate = Int where 4 <= it <= 1000

test "ten seconds are as long for the ink on any screen" (rate: FrameRate, is_cutting: Bool) {
  var stopwatch = Stopwatch(), passed = 0
  for frame in 0..10 * rate {
    microseconds = (frame + 1) * 1_000_000 / rate - frame * 1_000_000 / rate
    passed += stopwatch.tick(microseconds, is_cutting)
  }

  expect passed == if is_cutting { 2500 } else { 10_000 }
}
