// Whether the ink is climbing, and how fast.
import ./game

// Time runs this many times slower in the middle of a cut, so that a band can be aimed at.
const slowing = 4.0

// A hidden tab gets no frames, so a longer gap than this many milliseconds counts as a short one.
const longest_frame = 250.0

const saving_interval = 2s

live is_running = not game.is_paused and game.overlay is none and game.workshop.is_developing()

task keep_time {
  run while @is_running

  var last_frame = await Window.next_frame()
  loop {
    now = await Window.next_frame()
    pace = if game.scissors?.is_cutting() == true { 1.0 / slowing } else { 1.0 }
    game.pass_time(
      u16((min(now - last_frame, longest_frame) * pace).round().to_int_clamped(0, 1000))
    )
    last_frame = now
  }
}

// Every move is saved as it's made. This keeps up with the ink between moves.
task save_progress {
  run while @is_running

  loop {
    await sleep(saving_interval)
    if Window.is_visible() { game.save() }
  }
}
