import json
import test_tabs { open_tab, wait }
import ./player { cut, resume, ripe_game, saved_in, soak, statuses }
import ./rules/games
import ./rules/workshop { Workshop }

with test_tabs

test "a strip that's spotted in a pause waits with the rest, and climbs when they do" {
  set_time_limit(120s)
  tab = ripe_game()
  tab.click("Pause")
  cut(tab, 1, 69, 99)
  soak(tab, 1)
  tab.click("Deliver Kingfisher")
  tab.click("Water in jar 3")
  wait(20s)
  expect tab.is_visible("The ink is paused.") and statuses(tab) == ["paused", "paused", "paused"]
  cut(tab, 2, 65, 95)
  expect tab.is_visible("Soak cutting 1: 6.0 ml, 100% crimson")
  tab.click("Resume")
  expect statuses(tab)[2] == "climbing"
}

test "a pause before the first sale outlasts a reload, and so does resuming" {
  tab = open_tab("/")
  tab.click("Pause")
  tab.reload()
  expect statuses(tab) == ["paused", "paused"]
  tab.click("Resume")
  tab.reload()
  expect statuses(tab) == ["climbing", "climbing"]
}

test "no button ends a pause but the two that say so" {
  set_time_limit(480s)
  start = games.ready_for_every_move()
  tab = resume(start)
  if tab.is_visible("Pause") { tab.click("Pause") }
  resuming = player.buttons(tab).filter(label => {
    tab.store(:local, "workshop", json.encode(start))
    if tab.is_visible("Pause") { tab.click("Pause") }
    tab.click(label)
    tab.press("escape")
    if label.starts_with("Bottle") { tab.press("a") }
    not tab.is_visible("The ink is paused.")
  })

  expect resuming == ["Resume", "Let it climb"]
}

type Interruption = reload | hide | help | canceled_start | new_tab | earlier_tab

// A game with strips climbing, from before the first sale and after it, and one with none.
fn games_to_pause() -> List<Workshop> {
  var bare = games.after_first_sale()
  for jar in 0..2 { bare.discard_strip(jar) }
  [Workshop.opening(7), games.after_first_sale(), bare]
}

test "once the player has paused, no ink moves in any tab until they resume" {
  set_time_limit(120s)
  interruption = Interruption.all[each(0..Interruption.all.size)]
  var tabs = [resume(games_to_pause()[each(0..3)])].list()
  if interruption == :earlier_tab { tabs.insert(0, open_tab("/")) }
  for tab in tabs {
    if tab.is_visible("Resume") { tab.click("Resume") }
  }

  pausing_tab = tabs[tabs.size - 1]
  pausing_tab.click("Pause")
  var expected = saved_in(pausing_tab)
  match interruption {
    :reload => pausing_tab.reload()
    :hide => {
      pausing_tab.hide()
      pausing_tab.show()
    }
    :help => for key in ["?", "p", "escape"] { pausing_tab.press(key) }
    :canceled_start => for label in ["How to play", "Start a new workshop…", "Cancel", "Close"] {
      pausing_tab.click(label)
    }
    :new_tab => tabs.insert(0, open_tab("/"))
    :earlier_tab => wait(1s)
  }

  // Ink that climbed would have been saved by the end of this wait.
  tabs[0].set_frame_rate(4)
  tabs[0].click("Water in jar 3")
  wait(3s)
  expected.hang(2, 0, :water)
  expect saved_in(tabs[0]) == expected
  expect tabs.all(tab => tab.is_visible("The ink is paused."))

  tabs[0].click("Let it climb")
  wait(3s)
  expect saved_in(tabs[0]).jars[2] != expected.jars[2]
}

test "starting over ends a pause, for good" {
  tab = ripe_game()
  for label in ["Pause", "How to play", "Start a new workshop…", "Start over"] { tab.click(label) }
  expect statuses(tab) == ["climbing", "climbing"]
  tab.reload()
  expect statuses(tab) == ["climbing", "climbing"]
}

test "a new game doesn't take on the pause of one whose save was erased" {
  tab = ripe_game()
  tab.click("Pause")
  tab.store(:local, "workshop", none)
  tab.reload()
  expect statuses(tab) == ["climbing", "climbing"]
}

test "a tab that slept through a pause is paused when it's next shown" {
  tab = ripe_game()
  tab.hide()
  tab.store(:local, "paused", "true", is_heard: false)
  tab.show()
  expect tab.is_visible("The ink is paused.")
}
