import test_tabs { BrowserTab, css, open_tab, wait }
import ./player { cut, ripe_game, soak }

with test_tabs

fn statuses(tab: BrowserTab) -> List<Text> { tab.texts(css(".tag small")) }

test "a strip that's spotted in a pause waits with the rest, and climbs when they do" {
  set_time_limit(120s)
  tab = ripe_game()
  tab.click("Pause")
  cut(tab, 1, 69, 99)
  soak(tab, 1)
  tab.click("Deliver Kingfisher")
  tab.click("Water in jar 3")
  wait(20s)
  expect tab.is_visible("The ink is paused.") and statuses(tab) == ["paused", "paused", "paused"]
  cut(tab, 2, 65, 95)
  expect tab.is_visible("Soak cutting 1: 6.0 ml, 100% crimson")
  tab.click("Resume")
  expect statuses(tab)[2] == "climbing"
}

test "a pause before the first sale outlasts a reload, and so does resuming" {
  tab = open_tab("/")
  tab.click("Pause")
  tab.reload()
  expect statuses(tab) == ["paused", "paused"]
  tab.click("Resume")
  tab.reload()
  expect statuses(tab) == ["climbing", "climbing"]
}
