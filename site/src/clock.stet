// Whether the ink is climbing, and how fast.
import ./game
import ./rules/stopwatch { Stopwatch }

const saving_interval = 2s

live is_running =
  game.has_game and not game.is_paused and game.overlay is none and game.workshop.is_developing()

task keep_time {
  run while @is_running

  var stopwatch = Stopwatch()
  var last_frame = await Window.next_frame()
  loop {
    now = await Window.next_frame()
    microseconds = ((now - last_frame) * 1000.0).round().to_int_clamped(0, Size.largest())
    game.pass_time(stopwatch.tick(microseconds, game.scissors?.is_cutting() == true))
    last_frame = now
  }
}

// Every move is saved as it's made. This keeps up with the ink between moves.
task save_progress {
  run while @is_running

  loop {
    await sleep(saving_interval)
    if Window.is_visible() { game.save() }
  }
}
