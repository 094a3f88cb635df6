// The page fits its window, and nothing lies over what the player needs.
import test_tabs { BrowserTab, css, open_tab, wait }
import ./player { cut, game_with_cuttings, resume, soak }
import ./rules/apprentice
import ./rules/games
import ./rules/workshop { Workshop }
import ./screens

with test_tabs

test "a phone on its side shows whole strips, the pots and the jars' buttons without scrolling" {
  set_time_limit(120s)
  tab = if each(true, false) {
    open_tab("/")
  } else {
    resume(games.busy_workshop(), has_touch_screen: true)
  }

  for (width, height) in screens.phones_on_their_sides {
    tab.resize(width, height)
    masthead = tab.bounding_box(css(".masthead"))
    for box in tab.bounding_boxes(css(".reach, .pot, .solvent, .tag")) {
      expect box.y >= masthead.y + masthead.height and box.y + box.height <= F64(height)
    }

    expect tab.bounding_box(player.scissors(1)).height > F64(height) * 0.55
    expect not tab.overflows_horizontally(css("html, .solvent, .label"))
  }
}

test "the shelf is beside the rack from 496 pixels wide and up to 576 high, and else above it" {
  tab = player.ripe_game()
  for (width, height, is_beside) in [
    (496, 320, true), (844, 576, true), (495, 320, false), (844, 577, false),
  ] {
    tab.resize(width, height)
    (shelf, rack) = (tab.bounding_box(css(".shelf")), tab.bounding_box(css(".rack")))
    expect (shelf.x + shelf.width <= rack.x) == is_beside
    expect (shelf.y + shelf.height <= rack.y) == not is_beside
  }
}

test "the masthead keeps to one row, with all of its buttons in the window, on any screen" {
  set_time_limit(120s)
  tab = resume(apprentice.after_orders(15), has_touch_screen: each(false, true))
  for (width, height) in screens.usual + [(384, 800), (385, 800)] {
    tab.resize(width, height)
    buttons = tab.bounding_boxes(css(".masthead button"))
    expect buttons.size == 5 and buttons.all(box => box.x + box.width <= F64(width))
    expect tab.bounding_box(css("h1")).height <= tab.bounding_box("Put back").height * 1.25
  }
}

test "a small laptop shows all three orders without scrolling" {
  set_time_limit(120s)
  tab = resume(games.busy_workshop())
  tab.resize(1280, 650)
  last_order = tab.bounding_boxes(css(".ticket"))[2]
  expect last_order.y + last_order.height <= 650.0
}

// A game that opens paused, a busy one, and rich ones with each number of upgrades, whose jars are
// either all empty or all full. A full bottle makes its label as wide as it gets.
fn games_to_fit() -> List<Workshop> {
  var workshops: List<Workshop> = [games.after_first_sale(), games.busy_workshop()]
  for upgrades in 0..=3 {
    var workshop = games.with_upgrades(upgrades, 12_345)
    workshop.set_water(0, 30_000)
    workshops.push(workshop)
    for jar in 0..workshop.jars.size { workshop.hang(jar, 0, :spirit) }
    workshops.push(workshop)
  }

  workshops
}

fn is_too_wide(tab: BrowserTab) -> Bool {
  tab.overflows_horizontally(css("html, .masthead, .offer, .rack .ledge, .rack .ledge button"))
}

fn is_offer_behind_masthead(tab: BrowserTab) -> Bool {
  if tab.count(css(".offer")) == 0 { return false }
  masthead = tab.bounding_box(css(".masthead"))
  tab.bounding_box(css(".offer")).y < masthead.y + masthead.height
}

// Whether a strip, or a button of the shelf or the rack, overlaps any other strip or button. In a
// window that's shorter than any phone, the tops of the bins are known to go behind the masthead.
fn is_control_covered(tab: BrowserTab, height: Int) -> Bool {
  others = if height < 320 { "main button, .reach" } else { "button, .reach" }
  controls = tab.bounding_boxes(css(others))
  wet_side = tab.bounding_boxes(css(".wet-side button, .reach"))
  wet_side.any(box => controls.count(other => box.overlaps(other)) > 1)
}

test "whatever has been bought, the page fits every width from 320 up, and no control is covered" {
  set_time_limit(120s)
  workshops = games_to_fit()
  tab = resume(workshops[each(0..workshops.size)], has_touch_screen: each(false, true))
  var flaws = List<Text>()
  for (width, height) in screens.many() {
    tab.resize(width, height)
    screen = "at {width} by {height}"
    if is_too_wide(tab) { flaws.push("too wide {screen}") }
    if is_offer_behind_masthead(tab) { flaws.push("the offer is behind the masthead {screen}") }
    if is_control_covered(tab, height) { flaws.push("a control is covered {screen}") }
  }

  expect flaws == []
}

fn does_notice_cover_anything(tab: BrowserTab) -> Bool {
  needed = tab.bounding_boxes(css(".reach, .masthead button"))
  tab.bounding_boxes(css(".toast")).any(notice => needed.any(box => notice.overlaps(box)))
}

// The screens on which a notice lies over a strip or over a button of the masthead.
fn screens_covered_by_notices(tab: BrowserTab) -> List<(Int, Int)> {
  screens.usual.filter(((width, height)) => {
    tab.resize(width, height)
    does_notice_cover_anything(tab)
  })
}

test "however many notices there are, the newest shows, and none covers a strip or the masthead" {
  set_time_limit(120s)
  var workshop = games.busy_workshop()
  for bottle in 0..2 { workshop.rinse(bottle) }
  apprentice.blend(edit workshop, workshop.orders[0])
  tab = resume(workshop, has_touch_screen: each(false, true))
  for _ in 0..each(0, 1, 8) { cut(tab, 3, 2, 6) }
  tab.click("Deliver Ultramarine")
  wait(1s)
  expect tab.texts(css(".toast")).any(notice => notice.contains("joins your swatch book"))
  expect screens_covered_by_notices(tab) == []
}

// That "Put back" has no empty jar is the longest notice, and a drip is the likeliest to repeat.
test "a move that's refused again and again covers no strip or the masthead with its notices" {
  set_time_limit(120s)
  var workshop = games.with_cuttings()
  workshop.soak(0, 0)
  workshop.set_water(1, 30_000)
  workshop.discard_strip(1)
  for jar in 1..3 { workshop.hang(jar, 0, :water) }
  tab = resume(workshop, has_touch_screen: each(false, true))
  tab.click("Bottle B")
  (move, times) = each(("Put back", 2), ("Drip A into B", 6))
  for _ in 0..times { tab.click(move) }
  wait(1s)
  expect tab.count(css(".toast")) > 0 and not does_notice_cover_anything(tab)
  expect screens_covered_by_notices(tab) == []
}

test "on a phone, the notice of the first sale leaves Pause within reach" {
  tab = game_with_cuttings()
  tab.resize(390, 800)
  soak(tab, 1)
  tab.click("Deliver Kingfisher")
  wait(1s)
  expect not tab.bounding_box(css(".toast")).overlaps(tab.bounding_box("Pause"))
  tab.click("Pause")
  expect tab.is_visible("The ink is paused.")
}

test "the fullest loupe is all in the window, and covers no strip, on any screen" {
  set_time_limit(120s)
  tab = resume(games.with_five_muddy_strips())
  jar = each(1, 3, 5)
  for (width, height) in screens.usual {
    tab.resize(width, height)
    for key in ["escape", "home", "enter", "end"] { tab.press_in(player.scissors(jar), key) }
    loupe = tab.bounding_box(css(".loupe"))
    expect tab.count(css(".loupe small")) == 7
    expect not tab.bounding_boxes(css(".reach")).any(strip => strip.overlaps(loupe))
    expect player.is_in_view(tab, css(".loupe"), width, height)
  }
}
