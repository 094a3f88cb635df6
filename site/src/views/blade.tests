import json
import random
import test_tabs { BrowserTab, css, wait }
import ../player {
  cut, cuttings, paused_game, point_at_mark, resume, ripe_game, saved_in, scissors, statuses,
}
import ../rules/games

with test_tabs

fn click_mark(tab: BrowserTab, jar: Int, mark: Int) {
  point_at_mark(tab, jar, mark)
  tab.pointer_down()
  tab.pointer_up()
}

fn spans_cut(tab: BrowserTab) -> List<Span> { saved_in(tab).tray.filter_map(slot => slot?.span) }

test "the loupe shows what a cutting will hold, and the tray gets just that" {
  tab = ripe_game()
  point_at_mark(tab, 1, 95)
  tab.pointer_down()
  point_at_mark(tab, 1, 69)
  expect tab.texts(css(".loupe")) == ["6.5 ml 100% blue Suits Kingfisher"]
  point_at_mark(tab, 1, 48)
  expect tab.texts(css(".loupe")) == ["12.0 ml 54% blue 45% yellow"]
  tab.pointer_up()
  expect tab.is_visible("Soak cutting 1: 12.0 ml, 54% blue, 45% yellow")
  expect tab.count(css(".loupe")) == 0
}

test "the loupe says when there's no dye between the cuts" {
  tab = ripe_game()
  point_at_mark(tab, 1, 22)
  tab.pointer_down()
  point_at_mark(tab, 1, 28)
  expect tab.texts(css(".loupe > :is(strong, small)")) == ["0.0 ml", "no dye"]
}

test "less than a hundredth of a cutting is called a trace" {
  tab = ripe_game()
  cut(tab, 1, 30, 71)
  expect tab.is_visible("Soak cutting 1: 11.6 ml, 51% crimson, 47% yellow, a trace of blue")
}

test "the loupe covers none of the next strip, nor its own strip or a bin" {
  tab = ripe_game()
  tab.resize(1280, 800)
  point_at_mark(tab, 1, 69)
  tab.pointer_down()
  point_at_mark(tab, 1, 92)
  loupe = tab.bounding_box(css(".loupe"))
  expect not tab.bounding_boxes(css(".reach, .discard")).any(box => box.overlaps(loupe))
}

test "the loupe stays in sight and off the strips when their tops have been scrolled away" {
  tab = ripe_game()
  tab.resize(390, 800)
  for key in ["enter", "home"] { tab.press_in(scissors(1), key) }
  tab.scroll_by(scissors(1), 0.0, 260.0)
  wait(1s)
  (loupe, strip) = (tab.bounding_box(css(".loupe")), tab.bounding_box(scissors(2)))
  expect strip.y < 0.0 and strip.y + strip.height < loupe.y and loupe.y + loupe.height < 800.0
}

test "a tap on the loupe doesn't reach the button behind it, or make a cut" {
  tab = paused_game()
  for key in ["enter", "end"] { tab.press_in(scissors(2), key) }
  (loupe, button) = (tab.bounding_box(css(".loupe")), tab.bounding_box("Let it climb"))
  tab.finger_down(css(".loupe"), button.x - loupe.x + 8.0, button.y - loupe.y + 14.0)
  tab.finger_up()
  expect tab.is_visible("The ink is paused.") and cuttings(tab) == []
}

test "the strip is painted where its dye is, and has a gap where it was cut" {
  tab = ripe_game()
  canvas = css(".station:first-child .hanging > canvas")
  box = tab.bounding_box(canvas)
  heights = [80.0, 59.0, 39.0, 26.0].map(mark => box.height * (500.0 - mark * 4.7) / 520.0)
  [blue, yellow, crimson, bare] =
    heights.map(y => tab.color_at(canvas, box.width / 2.0, y))[..] else panic("there are four")
  expect blue.r < 90 and blue.b > 190
  expect yellow.r > 210 and yellow.g > 170 and yellow.b < 70
  expect crimson.r > 170 and crimson.g < 50
  expect min(bare.r, min(bare.g, bare.b)) > 220

  cut(tab, 1, 68, 95)
  expect tab.color_at(canvas, box.width / 2.0, heights[0]).a < 30
}

test "the keyboard can make both cuts, and Escape takes the first one back" {
  tab = ripe_game()
  tab.press_in(scissors(1), "enter")
  tab.press("escape")
  for _ in 0..4 { tab.press("shift+up") }
  tab.press("enter")
  expect cuttings(tab) == []
  tab.press("end")
  expect tab.attribute(scissors(1), "aria-valuetext") == "100 mm, 100% blue"
  tab.press("enter")
  expect cuttings(tab) == ["6.5 ml"]
}

test "the cuts fall on the very marks that the keys or the pointer chose" {
  tab = ripe_game()
  for key in ["home", "down", "enter", "end", "shift+down", "down", "down", "up", "enter"] {
    tab.press_in(scissors(2), key)
  }

  cut(tab, 1, 77, 41)
  expect spans_cut(tab) == [Span { low: 0, high: 94 }, Span { low: 41, high: 77 }]
}

test "a cut that's begun by a key can be finished by the mouse" {
  tab = ripe_game()
  tab.press_in(scissors(1), "enter")
  click_mark(tab, 1, 99)
  expect spans_cut(tab) == [Span { low: 50, high: 99 }]
  expect tab.is_visible("Soak cutting 1: 12.0 ml, 54% blue, 45% yellow")
}

test "a cut that's begun on one strip isn't finished on another" {
  tab = ripe_game()
  tab.press_in(scissors(1), "enter")
  click_mark(tab, 2, 95)
  expect cuttings(tab) == []
  click_mark(tab, 2, 65)
  expect tab.is_visible("Soak cutting 1: 6.0 ml, 100% crimson")
}

test "a touch that's interrupted cuts nothing, and nor does a second finger" {
  tab = ripe_game()
  box = tab.bounding_box(scissors(1))
  tab.finger_down(scissors(1), 30.0, box.height * 0.05)
  tab.finger_move(scissors(1), 30.0, box.height * 0.32)
  tab.cancel_touch()
  expect cuttings(tab) == [] and tab.count(css(".cut-line")) == 0

  tab.finger_down(scissors(1), 30.0, box.height * 0.05)
  tab.finger_move(scissors(1), 30.0, box.height * 0.32)
  tab.finger_down(scissors(1), 30.0, box.height * 0.7, finger: 2)
  tab.finger_up(finger: 2)
  expect cuttings(tab) == []
  tab.finger_up()
  expect tab.is_visible("Soak cutting 1: 6.5 ml, 100% blue")
}

test "on a phone, a tap on the paper's top corner begins a cut, and doesn't throw the strip away" {
  tab = resume(games.ripe_workshop(), has_touch_screen: true)
  tab.resize(390, 664)
  (rack, strip) = (tab.bounding_box(css(".rack")), tab.bounding_box(scissors(1)))
  tab.finger_down(css(".rack"), strip.x - rack.x + strip.width * 0.82, strip.y - rack.y + 3.0)
  tab.finger_up()
  expect tab.texts(css(".tag strong")) == ["Lamp black", "Walnut"]
  expect tab.attribute(scissors(1), "aria-valuenow") == "99" and tab.count(css(".cut-line")) == 2
}

test "cutting bare paper is explained, and harms nothing" {
  tab = ripe_game()
  cut(tab, 1, 22, 28)
  expect tab.is_visible("There's no ink between those two cuts.") and cuttings(tab) == []
  expect statuses(tab) == ["waiting for you", "waiting for you"]
}

test "after the first sale, a strip that's left too long crowds together" {
  tab = paused_game()
  cut(tab, 1, 10, 20)
  tab.click("Resume")
  wait(15s)
  expect statuses(tab) == ["stopped", "crowding the edge"]
  cut(tab, 2, 94, 100)
  expect tab.name_of(css("li:nth-child(2) .cutting")).contains("crimson")
  expect tab.name_of(css("li:nth-child(2) .cutting")).contains("orange")
  tab.click("Throw away cutting 1")
  expect tab.count(css(".cutting")) == 1 and tab.count(css("li:first-child .cutting")) == 0
}

test "two taps make a cut, and time slows down between them" {
  tab = paused_game()
  tab.click("Resume")
  box = tab.bounding_box(scissors(2))
  for share in [0.02, 0.3] {
    tab.finger_down(scissors(2), 30.0, box.height * share)
    tab.finger_up()
    wait(3s)
  }

  // At full speed, the head of the orange band would have passed 70 mm in those three seconds.
  expect tab.name_of(css(".cutting")).ends_with("100% crimson")
}

test "on a phone on its side, the loupe covers no strip however far the page has been scrolled" {
  set_time_limit(120s)
  tab = resume(each(games.ripe_workshop(), games.with_five_muddy_strips()))
  (width, height) = each((844, 390), (667, 375), (568, 320))
  tab.resize(width, height)
  for key in ["enter", "home"] { tab.press_in(scissors(1), key) }
  for _ in 0..35 {
    tab.scroll_by(scissors(1), 0.0, 2.0)
    wait(1s)
    loupe = tab.bounding_box(css(".loupe"))
    expect loupe.y >= 0.0 and loupe.y + loupe.height <= F64(height)
    expect not tab.bounding_boxes(css(".reach")).any(strip => strip.overlaps(loupe))
  }

  expect tab.bounding_box(scissors(1)).y < 20.0
}

fn ripe_phone(width: Int, height: Int) -> BrowserTab {
  tab = resume(games.ripe_workshop(), has_touch_screen: true)
  tab.resize(width, height)
  tab
}

// Lands a finger on a mark of the first strip, moves it to each of these many pixels above there in
// turn, and lifts it.
fn touch(tab: BrowserTab, mark: Int, slides: [F64] = []) {
  box = tab.bounding_box(scissors(1))
  (x, y) = (box.width / 2.0, box.height * (1.0 - F64(mark) / 100.0))
  tab.finger_down(scissors(1), x, y)
  for slide in slides { tab.finger_move(scissors(1), x, y - slide) }
  tab.finger_up()
}

test "a second tap that slides a little cuts where it landed" {
  set_time_limit(120s)
  (width, height) = each((844, 390), (390, 800))
  tab = ripe_phone(width, height)
  touch(tab, 99)
  touch(tab, 69, slides: [each(4.0, 10.0, -10.0)])
  expect cuttings(tab) == ["6.5 ml"] and tab.is_visible("Soak cutting 1: 6.5 ml, 100% blue")
}

test "a first tap that slides a little cuts nothing out, and a finger can still drag" {
  tab = ripe_phone(844, 390)
  touch(tab, 69, slides: [10.0])
  expect cuttings(tab) == [] and saved_in(tab) == games.ripe_workshop()
  touch(tab, 99)
  expect tab.is_visible("Soak cutting 1: 6.5 ml, 100% blue")
  touch(tab, 49, slides: [tab.bounding_box(scissors(1)).height * 0.2])
  expect tab.is_visible("Soak cutting 2: 5.5 ml, 100% yellow")
}

test "a shaky click is made where the mouse was let go, and a shaky tap where the finger landed" {
  set_time_limit(120s)
  is_finger = each(false, true)
  tab = if is_finger { ripe_phone(844, 390) } else { ripe_game() }
  millimeter = tab.bounding_box(scissors(1)).height / 100.0
  if is_finger { touch(tab, 74, slides: [-millimeter]) } else { cut(tab, 1, 74, 73) }
  expect cuttings(tab) == []
  if is_finger { touch(tab, 99) } else { click_mark(tab, 1, 99) }
  expect spans_cut(tab) == [Span { low: if is_finger { 74 } else { 73 }, high: 99 }]
}

test "a sliver can still be cut on purpose, by two taps or by a mouse's drag" {
  tab = ripe_phone(844, 390)
  if each(true, false) {
    for mark in [69, 71] { touch(tab, mark) }
  } else {
    cut(tab, 1, 69, 71)
  }

  expect cuttings(tab) == ["0.1 ml"] and tab.is_visible("Soak cutting 1: 0.1 ml, 100% blue")
}

// The last screen's strips are so long that the shortest drag covers less than 2 mm.
test "a finger taps where it landed if it keeps within 12 pixels, and otherwise drags" {
  set_time_limit(240s)
  (width, height) = each((568, 320), (390, 800), (2560, 1440))
  (tab, ripe) = (ripe_phone(width, height), games.ripe_workshop())
  var rng = random.new(u32(width))
  for _ in 0..10 {
    tab.store(:local, "workshop", json.encode(ripe))
    tab.reload()
    millimeter = tab.bounding_box(scissors(1)).height / 100.0
    var expected = copy ripe, first_tap: Int? = none
    for _ in 0..4 {
      landed = 30 + rng.below(60)
      var slides = List.filled_by(rng.below(3), _ => F64(rng.below(25) - 12))
      var ends: (Int, Int)? = none
      side = if rng.below(2) == 0 { 1.0 } else { -1.0 }
      if rng.below(3) == 0 {
        lifted = landed + rng.below(9) - 4
        slides.extend([13.0 * side, F64(lifted - landed) * millimeter])
        (ends, first_tap) = ((landed, lifted), none)
      } else {
        slides.insert(0, 12.0 * side)
        if first_tap.take() is some(first) { ends = (first, landed) } else { first_tap = landed }
      }

      touch(tab, landed, slides: slides)
      if ends is some((from, to)) and Span.between(from, to) is some(span) {
        _ = expected.cut(0, span) catch :blank_paper { continue }
      }

      expect saved_in(tab).tray.map(slot => slot?.span) == expected.tray.map(slot => slot?.span)
    }

    expect saved_in(tab) == expected
  }
}
