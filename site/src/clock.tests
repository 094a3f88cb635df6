import test_tabs { BrowserTab, wait }
import ./player { paused_game, resume, saved_in, scissors }
import ./rules/games
import ./rules/strip { Grain, millimeter }
import ./rules/workshop { Workshop }

with test_tabs

// Hangs a strip in water, which climbs 3.2 mm a second from the 8 mm mark.
fn running_game() -> BrowserTab {
  tab = paused_game()
  tab.click("Water in jar 3")
  tab.click("Resume")
  tab
}

// Pauses, which saves the game, and works out how long the water has had to climb.
fn time_passed(tab: BrowserTab) -> Duration {
  tab.press("p")
  strip = saved_in(tab).jars[2] else panic("nothing was hung")
  Duration.from_ms((strip.front - 8 * millimeter) / 3200)
}

test "a second on the page is a second for the ink, and Pause stops it" {
  tab = running_game()
  wait(4s)
  tab.press("p")
  wait(20s)
  tab.press("p")
  expect time_passed(tab) == 4s
}

test "time runs at a quarter speed in the middle of a cut, and not once that's given up" {
  tab = running_game()
  tab.press_in(scissors(2), "enter")
  wait(8s)
  tab.press("escape")
  wait(1s)
  expect time_passed(tab) == 2s + 1s
}

// The test's browser gives this screen a frame every 6 ms, a quarter of which is 1.5 ms.
test "a cut slows time just as much on a screen that draws 165 frames a second" {
  set_time_limit(120s)
  tab = paused_game()
  tab.set_frame_rate(165)
  tab.click("Water in jar 3")
  tab.click("Resume")
  tab.press_in(scissors(2), "enter")
  wait(480ms)
  expect time_passed(tab) == 120ms
}

test "time stops behind the help, and goes on afterwards" {
  tab = running_game()
  tab.press("?")
  wait(20s)
  tab.press("escape")
  wait(2s)
  expect time_passed(tab) == 2s
}

test "a hidden tab's absence counts as a quarter of a second, and it saves nothing meanwhile" {
  tab = running_game()
  before = saved_in(tab)
  wait(1s)
  tab.hide()
  wait(20s)
  expect saved_in(tab) == before
  tab.show()
  wait(1s)
  expect time_passed(tab) == 1s + 250ms + 1s
}

test "climbing ink is saved every two seconds" {
  tab = running_game()
  wait(100ms)
  for _ in 0..2 {
    before = saved_in(tab)
    wait(1s)
    expect saved_in(tab) == before
    wait(1s)
    expect saved_in(tab) != before
  }
}

// A game whose only strip will stop by itself after this many more frames.
fn about_to_stop(take workshop: Workshop, frames_left: Int) -> Workshop {
  for jar in 0..3 { workshop.discard_strip(jar) }
  workshop.hang(0, 0, :spirit)
  var ahead = copy workshop, frames = 0
  while ahead.is_developing() {
    ahead.pass_time(250)
    frames += 1
  }

  for _ in 0..frames - frames_left { workshop.pass_time(250) }
  workshop
}

// Soot is left out, since it creeps on for as long as any other strip keeps the clock going.
fn saved_colors(tab: BrowserTab) -> List<Grain> {
  strip = saved_in(tab).jars[0] else panic("nothing was hung")
  strip.grains.filter(grain => grain.dye != :soot)
}

// Before the first sale a strip stops at its best, and afterwards at the top.
test "a strip that has stopped is saved just where it is, whenever and however it stopped" {
  set_time_limit(120s)
  frames_left = each(1, 5, 10)
  var workshop = about_to_stop(each(Workshop(1), games.after_first_sale()), frames_left)
  is_another_climbing = each(false, true)
  if is_another_climbing { workshop.hang(1, 1, :water) }
  tab = resume(workshop)
  if not workshop.book.is_empty() { tab.click("Resume") }
  as_loaded = saved_colors(tab)
  wait(250ms * (frames_left + 2))

  // Pausing saves what's on the screen.
  as_stopped = saved_colors(tab)
  tab.click("Pause")
  expect as_stopped == saved_colors(tab) and as_stopped != as_loaded
}
