import test_tabs { css, open_tab, role, wait }
import ./player { cut, cuttings, game_with_cuttings, paused_game, resume, soak }
import ./rules/games

with test_tabs

test "a strip can be thrown away, and another hung in its jar" {
  tab = open_tab("/")
  expect tab.texts(css(".tag span")) == ["Lamp black in water", "Walnut in spirit"]
  tab.click("Throw away the strip in jar 1")
  expect tab.texts(css(".tag span")) == ["Walnut in spirit"]
  tab.click("Spirit in jar 1")
  expect tab.texts(css(".tag span"))[0].ends_with("in spirit")
}

test "a newcomer who does as the page says is paid, however long they take" {
  set_time_limit(120s)
  tab = open_tab("/")
  tab.set_frame_rate(4)
  expect tab.has_text(css(".coach"), "Watch them part")
  wait(3m)
  expect tab.has_text(css(".coach"), "Drag along a strip")
  cut(tab, 1, 95, 69)
  expect tab.has_text(css(".coach"), "pick your cutting")
  soak(tab, 1)
  expect tab.has_text(css(".coach"), "Deliver it!")
  tab.click("Deliver Kingfisher")
  expect tab.texts(css(".purse")) == ["12 coins"]
    and tab.has_text(css(".coach"), "the ink won't wait")
}

test "the first sale in README.md goes as it says" {
  set_time_limit(120s)
  tab = open_tab("/")
  tab.set_frame_rate(4)
  wait(25s)
  expect player.statuses(tab) == ["waiting for you", "waiting for you"]
  for _ in 0..20 {
    if not tab.is_focused(player.scissors(1)) { tab.press("tab") }
  }

  for key in ["end", "enter"] { tab.press(key) }
  for _ in 0..6 { tab.press("shift+down") }
  tab.press("enter")
  expect cuttings(tab) == ["6.5 ml"]
  soak(tab, 1)
  expect tab.texts(css(".ticket[aria-label=Kingfisher] .match strong")) == ["100%"]
  tab.click("Deliver Kingfisher")
  expect tab.is_visible("Kingfisher joins your swatch book. You're paid 12 coins, with a tip of 4.")
}

test "each shortcut does what the help says" {
  tab = paused_game()
  tab.press("c")
  expect tab.texts(css(".label h3")) == ["C · 0.0 ml"]
  expect tab.is_visible("The ink is paused.")
  tab.press("p")
  expect not tab.is_visible("The ink is paused.")
  tab.press("s")
  expect tab.is_visible(role(:dialog, "Swatch book"))
  tab.press("escape")
  tab.press("?")
  expect tab.texts(css("figure:first-child li"))
    == ["Blue", "Green", "Yellow", "Orange", "Crimson", "Violet", "Soot"]
}

test "starting over asks first" {
  tab = game_with_cuttings()
  tab.click("How to play")
  tab.click("Start a new workshop…")
  tab.click("Cancel")
  expect cuttings(tab).size == 3
  tab.click("Start a new workshop…")
  tab.click("Start over")
  expect cuttings(tab) == []
  tab.reload()
  expect cuttings(tab) == []
}

test "the sound stays off once it's turned off" {
  tab = game_with_cuttings()
  tab.click("Turn sound off")
  tab.reload()
  expect tab.is_visible("Turn sound on")
}

test "nothing that a person does at random breaks the page" {
  set_time_limit(120s)
  resume(games.busy_workshop()).run_random_steps(60)
}
