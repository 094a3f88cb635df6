import test_tabs { BrowserTab, css, open_tab, role, wait }
import ./player {
  bottle_label, cut, cuttings, game_with_cuttings, is_in_view, ledger, resume, ripe_game, saved_in,
  scroll_until, soak, tag,
}
import ./rules/games
import ./rules/strip { Span }
import ./screens

with test_tabs

fn tooltip(tab: BrowserTab) -> List<Text> {
  tab.hover("Put back")
  wait(1s)
  tab.texts(role(:tooltip))
}

test "a rinsed bottle gets back its dyes and its water" {
  set_time_limit(120s)
  tab = ripe_game()
  expect tab.is_disabled("Put back")
  cut(tab, 1, 49, 100)
  soak(tab, 1)
  tab.type("Water", "6000")
  tab.click("Rinse out bottle A")
  expect tooltip(tab) == ["Put back bottle A"]
  tab.click("Put back")
  expect bottle_label(tab) == ["A · 18.0 ml", "54% blue, 45% yellow", "6.0 ml"]
  expect tab.value("Water") == "6000" and tab.texts(css(".match strong"))[0] == "39%"
  expect tab.is_disabled("Put back") and tab.count(css(".toast")) == 0
}

test "a cutting goes back to its place in the tray, and can be sold" {
  set_time_limit(120s)
  tab = game_with_cuttings()
  tab.click("Throw away cutting 2")
  expect tooltip(tab) == ["Put back the cutting"]
  tab.click("Put back")
  expect cuttings(tab) == ["6.5 ml", "5.5 ml", "6.0 ml"] and tab.count(css(".toast")) == 0
  soak(tab, 2)
  tab.click("Deliver Buttercup")
  expect tab.texts(css(".purse")) == ["12 coins"]
}

test "a strip comes back with its cuts, and the work that was done meanwhile stays done" {
  set_time_limit(120s)
  tab = ripe_game()
  cut(tab, 1, 69, 100)
  strip = saved_in(tab).jars[0]
  tab.click("Throw away the strip in jar 1")
  soak(tab, 1)
  cut(tab, 2, 30, 45)
  tray = cuttings(tab)
  tab.click("Put back")
  expect tag(tab, 1) == ["Lamp black in water", "waiting for you"] and tab.count(css(".toast")) == 0
  expect saved_in(tab).jars[0] == strip
  expect bottle_label(tab)[0] == "A · 6.5 ml" and tray.size == 1 and cuttings(tab) == tray
  cut(tab, 1, 69, 100)
  expect tab.is_visible("There's no ink between those two cuts.")
  cut(tab, 1, 49, 69)
  expect tab.is_visible("Soak cutting 2: 5.5 ml, 100% yellow")
}

test "only the last of two strips comes back" {
  set_time_limit(120s)
  tab = ripe_game()
  for jar in 1..=2 { tab.click("Throw away the strip in jar {jar}") }
  expect tooltip(tab) == ["Put back the strip from jar 2"]
  tab.click("Put back")
  expect tag(tab, 2)[0] == "Walnut in spirit" and tag(tab, 1) == []
  expect tab.is_disabled("Put back")
}

test "a strip doesn't climb while it's away, and coming back doesn't end a pause" {
  set_time_limit(120s)
  tab = player.paused_game()
  for name in ["Resume", "Pot 2: Bog oak, not tried yet", "Water in jar 3"] { tab.click(name) }
  wait(5s)
  tab.click("Pause")
  strip = saved_in(tab).jars[2] else panic("nothing was hung")
  for name in ["Throw away the strip in jar 3", "Resume"] { tab.click(name) }
  wait(20s)
  for name in ["Pause", "Put back"] { tab.click(name) }
  wait(3s)
  expect tag(tab, 3) == ["Bog oak in water", "paused"] and saved_in(tab).jars[2] == strip
  tab.click("Resume")
  wait(3s)
  expect tag(tab, 3)[1] == "climbing" and (saved_in(tab).jars[2]?.front else 0) > strip.front
  expect tab.texts(css(".purse")) == ["12 coins"]
}

test "a rinse is put back after a reload, into a bottle that isn't the one in use" {
  set_time_limit(120s)
  tab = ripe_game()
  cut(tab, 1, 69, 100)
  soak(tab, 1)
  tab.click("Rinse out bottle A")
  tab.reload()
  for name in ["Bottle B", "Put back"] { tab.click(name) }
  expect bottle_label(tab)[0] == "B · 0.0 ml"
  tab.click("Bottle A")
  expect bottle_label(tab) == ["A · 6.5 ml", "100% blue", "0.0 ml"]
  tab.reload()
  expect bottle_label(tab) == ["A · 6.5 ml", "100% blue", "0.0 ml"] and tab.is_disabled("Put back")
}

test "the fullest strip counts as waste until it's back, even through a reload" {
  set_time_limit(120s)
  tab = resume(games.with_five_muddy_strips())
  tab.click("Throw away the strip in jar 5")
  tab.reload()
  expect ledger(tab)[6] == "Soot 149.970 119.976 0.0 0.0 0.0 29.994"
  tab.click("Put back")
  expect ledger(tab)[6] == "Soot 149.970 149.970 0.0 0.0 0.0 0.0"
  expect saved_in(tab) == games.with_five_muddy_strips()
}

test "putting back leaves the chosen ink as it is, whether that's a pot or a bottle" {
  set_time_limit(120s)
  tab = game_with_cuttings()
  soak(tab, 1)
  (choice, ink) = each(("Pot 4: Raven, not tried yet", "Raven"), ("Part again", "bottle A"))
  for name in ["Throw away the strip in jar 2", choice, "Put back"] { tab.click(name) }
  expect tab.texts(css(".forecast p")) == ["Spot {ink} and stand it in…"]
}

test "there's nothing to put back in an older game, or after starting over" {
  set_time_limit(120s)
  tab = player.open_save(games.before_put_back)
  expect tag(tab, 3)[0] == "Second run in spirit" and bottle_label(tab)[0] == "A · 6.2 ml"
  expect tab.is_disabled("Put back")
  tab.click("Rinse out bottle A")
  expect tab.is_enabled("Put back")
  for name in ["How to play", "Start a new workshop…", "Start over"] { tab.click(name) }
  expect tab.is_disabled("Put back")
}

test "a notice says where a thing went if its own place had been filled" {
  set_time_limit(120s)
  tab = game_with_cuttings()
  for name in ["Throw away the strip in jar 2", "Water in jar 2", "Put back"] { tab.click(name) }
  expect tab.is_visible("Jar 2 is taken, so the strip is in jar 3.")
  expect tag(tab, 2)[0] == "Lamp black in water" and tag(tab, 3)[0] == "Walnut in spirit"

  tab.click("Throw away cutting 2")
  cut(tab, 1, 10, 20)
  tab.click("Put back")
  expect tab.is_visible("Its place is taken, so the cutting is in place 4 of the tray.")
  expect cuttings(tab) == ["6.5 ml", "2.0 ml", "6.0 ml", "5.5 ml"]

  soak(tab, 1)
  tab.click("Rinse out bottle A")
  soak(tab, 3)
  tab.click("Put back")
  expect tab.is_visible("Bottle A isn't empty, so it's all in bottle B.")
  expect bottle_label(tab) == ["A · 6.0 ml", "100% crimson", "0.0 ml"]
  tab.click("Bottle B")
  expect bottle_label(tab) == ["B · 6.5 ml", "100% blue", "0.0 ml"]
}

test "with no empty jar, a notice says how long the strip is kept" {
  set_time_limit(120s)
  tab = ripe_game()
  for name in ["Pause", "Throw away the strip in jar 2", "Water in jar 2", "Water in jar 3"] {
    tab.click(name)
  }

  before = saved_in(tab)
  tab.click("Put back")
  expect tab.is_visible(
    "There's no empty jar for it. It's only kept until you throw away or rinse out something else."
  )
  expect saved_in(tab) == before and tab.is_enabled("Put back")
}

test "a full tray refuses a cut and Put back, each in its own words" {
  set_time_limit(120s)
  tab = ripe_game()
  cut(tab, 1, 49, 69)
  tab.click("Throw away cutting 1")
  for low in 72..88 by 2 { cut(tab, 1, low, low + 2) }
  before = saved_in(tab)
  cut(tab, 1, 30, 49)
  expect tab.is_visible("The tray is full. Soak a cutting, or throw one away.")
  tab.click("Put back")
  expect tab.is_visible("The tray is full. Soak a cutting to make room for it.")
  expect saved_in(tab) == before and cuttings(tab).size == 8 and tab.is_enabled("Put back")
}

test "with water in every bottle, a notice says how to make room for what was rinsed out" {
  set_time_limit(120s)
  tab = ripe_game()
  cut(tab, 1, 69, 99)
  soak(tab, 1)
  tab.click("Rinse out bottle A")
  for name in ["Bottle A", "Bottle B", "Bottle C"] {
    tab.click(name)
    tab.type("Water", "1000")
  }

  before = saved_in(tab)
  tab.click("Put back")
  expect tab.is_visible("There's no empty bottle for it. Empty one without rinsing it out.")
  expect saved_in(tab) == before and tab.is_enabled("Put back")
}

test "two tabs can't both put the same thing back" {
  set_time_limit(120s)
  first = game_with_cuttings()
  second = open_tab("/")
  first.click("Throw away cutting 1")
  wait(1s)
  expect first.is_enabled("Put back")
  second.click("Put back")
  wait(1s)
  for tab in [first, second] {
    expect tab.is_disabled("Put back") and cuttings(tab) == ["6.5 ml", "5.5 ml", "6.0 ml"]
  }
}

test "the keyboard can put a thing back, and the shortcuts work once the button is disabled" {
  set_time_limit(120s)
  tab = game_with_cuttings()
  tab.click("Throw away cutting 1")
  tab.press_in("Put back", "enter")
  tab.press("c")
  expect cuttings(tab).size == 3 and bottle_label(tab)[0] == "C · 0.0 ml"
}

// The short window on a desktop scrolls too.
test "the button is in view straight after a slip, wherever the page has been scrolled to" {
  set_time_limit(240s)
  var start = games.ripe_workshop()
  for (low, high) in [(69, 100), (49, 69)] { _ = start.cut(0, Span { low, high }) }
  start.soak(0, 0)
  tab = resume(start, has_touch_screen: true)
  for (width, height) in screens.usual + [(390, 800), (1280, 400)] {
    tab.resize(width, height)
    for slip in ["Rinse out bottle A", "Throw away cutting 2", "Throw away the strip in jar 1"] {
      scroll_until(tab, slip, 80.0)
      expect is_in_view(tab, slip, width, height)
      tab.click(slip)
      expect is_in_view(tab, "Put back", width, height)
      tab.click("Put back")
      expect saved_in(tab) == start
    }
  }
}

test "How to play mentions the button" {
  tab = ripe_game()
  tab.click("How to play")
  expect tab.has_text(role(:dialog, "How to play"), "Put back, at the top of the page, returns")
}
