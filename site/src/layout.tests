// The page fits its window, and nothing lies over what the player needs.
import test_tabs { BrowserTab, css, open_tab, wait }
import ./player { cut, game_with_cuttings, resume, soak }
import ./rules/apprentice
import ./rules/games
import ./screens

with test_tabs

test "the workshop fits a phone, a tablet and a small laptop" {
  set_time_limit(120s)
  tab = resume(games.busy_workshop())
  for (width, height) in [(360, 740), (820, 1180), (1280, 650)] {
    tab.resize(width, height)
    expect not tab.overflows_horizontally(css("html"))
  }

  last_order = tab.bounding_boxes(css(".ticket"))[2]
  expect last_order.y + last_order.height <= 650.0
}

test "on a phone, the notice of the first sale leaves Pause within reach" {
  tab = game_with_cuttings()
  tab.resize(390, 800)
  soak(tab, 1)
  tab.click("Deliver Kingfisher")
  wait(1s)
  expect not tab.bounding_box(css(".toast")).overlaps(tab.bounding_box("Pause"))
  tab.click("Pause")
  expect tab.is_visible("The ink is paused.")
}

test "a run of refused drips doesn't hide the strips" {
  tab = game_with_cuttings()
  soak(tab, 1)
  tab.click("Bottle B")
  tab.type("Water", "30000")
  for _ in 0..6 { tab.click("Drip A into B") }
  wait(1s)
  strip = tab.bounding_box("Scissors on strip 2")
  expect not tab.bounding_boxes(css(".toast")).any(notice => notice.overlaps(strip))
}

test "a phone on its side shows whole strips, the pots and the jars' buttons without scrolling" {
  set_time_limit(120s)
  tab = if each(true, false) {
    open_tab("/")
  } else {
    resume(games.busy_workshop(), has_touch_screen: true)
  }

  for (width, height) in screens.phones_on_their_sides {
    tab.resize(width, height)
    masthead = tab.bounding_box(css(".masthead"))
    for box in tab.bounding_boxes(css(".reach, .pot, .solvent, .tag")) {
      expect box.y >= masthead.y + masthead.height and box.y + box.height <= F64(height)
    }

    expect tab.bounding_box(player.scissors(1)).height > F64(height) * 0.55
    expect not tab.overflows_horizontally(css("html, .solvent, .label"))
  }
}

test "the masthead keeps to one row, with all of its buttons in the window, on any screen" {
  set_time_limit(120s)
  tab = resume(apprentice.after_orders(15), has_touch_screen: each(false, true))
  for (width, height) in screens.usual + [(384, 800), (385, 800)] {
    tab.resize(width, height)
    buttons = tab.bounding_boxes(css(".masthead button"))
    expect buttons.size == 5 and buttons.all(box => box.x + box.width <= F64(width))
    expect tab.bounding_box(css("h1")).height <= tab.bounding_box("Put back").height * 1.25
  }
}

// A rich game with this many upgrades, whose jars are either all empty or all full. A full bottle
// makes its label as wide as it gets.
fn shopping(upgrades: Int, has_strips: Bool, has_touch_screen: Bool) -> BrowserTab {
  var workshop = games.with_upgrades(upgrades, 12_345)
  workshop.set_water(0, 30_000)
  if has_strips {
    for jar in 0..workshop.jars.size { workshop.hang(jar, 0, :spirit) }
  }

  resume(workshop, has_touch_screen: has_touch_screen)
}

fn is_offer_behind_masthead(tab: BrowserTab) -> Bool {
  if tab.count(css(".offer")) == 0 { return false }
  masthead = tab.bounding_box(css(".masthead"))
  tab.bounding_box(css(".offer")).y < masthead.y + masthead.height
}

test "whatever has been bought, the page fits every width from 320 up, and so does the offer" {
  set_time_limit(120s)
  tab = shopping(each(0..=3), each(false, true), each(false, true))
  expect screens.many().filter(((width, height)) => {
    tab.resize(width, height)
    tab.overflows_horizontally(css("html, .masthead, .offer, .rack .ledge, .rack .ledge button"))
      or is_offer_behind_masthead(tab)
  }) == []
}

test "whatever has been bought, no button lies over another or over a strip, on any screen" {
  set_time_limit(120s)
  tab = shopping(each(0..=3), each(false, true), each(false, true))
  expect screens.many().filter(((width, height)) => {
    tab.resize(width, height)
    controls = tab.bounding_boxes(css(".wet-side button, .reach"))
    controls.any(box => controls.count(other => box.overlaps(other)) > 1)
  }) == []
}

// The screens on which something in the first group lies over something in the second.
fn screens_with_overlap(tab: BrowserTab, group: Str, other_group: Str) -> List<(Int, Int)> {
  screens.usual.filter(((width, height)) => {
    tab.resize(width, height)
    others = tab.bounding_boxes(css(other_group))
    tab.bounding_boxes(css(group)).any(box => others.any(other => box.overlaps(other)))
  })
}

test "however many notices there are, the newest shows, and none covers a strip or the masthead" {
  set_time_limit(120s)
  var workshop = games.busy_workshop()
  for bottle in 0..2 { workshop.rinse(bottle) }
  apprentice.blend(edit workshop, workshop.orders[0])
  tab = resume(workshop, has_touch_screen: each(false, true))
  for _ in 0..each(0, 1, 8) { cut(tab, 3, 2, 6) }
  tab.click("Deliver Ultramarine")
  wait(1s)
  expect tab.texts(css(".toast")).any(notice => notice.contains("joins your swatch book"))
  expect screens_with_overlap(tab, ".toast", ".reach, .masthead button") == []
}

test "the longest notice covers no strip or the masthead, even when it shows twice" {
  set_time_limit(120s)
  var workshop = games.ripe_workshop()
  workshop.discard_strip(1)
  for jar in 1..3 { workshop.hang(jar, 0, :water) }
  tab = resume(workshop, has_touch_screen: each(false, true))
  for _ in 0..2 { tab.click("Put back") }
  wait(1s)
  expect screens_with_overlap(tab, ".toast", ".reach, .masthead button") == []
}

test "no button lies over a strip, and no strip's bin over another button, on any screen" {
  set_time_limit(120s)
  tab = resume(
    each(games.after_first_sale(), games.busy_workshop()),
    has_touch_screen: each(false, true),
  )
  over_a_strip = screens_with_overlap(tab, "button", ".reach")
  over_a_button = screens_with_overlap(tab, ".discard", "button:not(.discard)")
  expect (over_a_strip, over_a_button) == ([], [])
}

test "the fullest loupe is all in the window, and covers no strip, on any screen" {
  set_time_limit(120s)
  tab = resume(games.with_five_muddy_strips())
  jar = each(1, 3, 5)
  for (width, height) in screens.usual {
    tab.resize(width, height)
    for key in ["escape", "home", "enter", "end"] { tab.press_in(player.scissors(jar), key) }
    loupe = tab.bounding_box(css(".loupe"))
    expect tab.count(css(".loupe small")) == 7
    expect not tab.bounding_boxes(css(".reach")).any(strip => strip.overlaps(loupe))
    expect loupe.x >= 0.0 and loupe.x + loupe.width <= F64(width)
    expect loupe.y >= 0.0 and loupe.y + loupe.height <= F64(height)
  }
}
