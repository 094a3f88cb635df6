import test_tabs { TestColor, css, wait }
import ../player { bottle_label, cuttings, game_with_cuttings, soak }

with test_tabs

test "cuttings blend in the bottle that's in use, which is painted in the blend's color" {
  tab = game_with_cuttings()
  expect bottle_label(tab)
    == ["A · 0.0 ml", "No dye yet. Pick a cutting to soak it here.", "0.0 ml"]
  tab.click("Bottle B")
  soak(tab, 1)
  soak(tab, 2)
  expect bottle_label(tab) == ["B · 12.0 ml", "54% blue, 45% yellow", "0.0 ml"]
  expect cuttings(tab) == ["6.0 ml"]

  // Thirteen parts of blue to eleven of yellow are (70, 168, 86), and the glass adds a little
  // white.
  wait(2s)
  canvas = css(".flask[aria-pressed=true] canvas")
  box = tab.bounding_box(canvas)
  TestColor { r, g, b, .. } = tab.color_at(canvas, box.width / 2.0, box.height - 20.0)
  expect 70 <= r <= 77 and 168 <= g <= 172 and 86 <= b <= 93
}

test "a double click soaks one cutting and not its neighbor" {
  tab = game_with_cuttings()
  tab.double_click(css("li:first-child .cutting"))
  expect bottle_label(tab)[0] == "A · 6.5 ml" and cuttings(tab) == ["5.5 ml", "6.0 ml"]
}

test "water can be added and taken away again, but a brimming bottle takes no cutting" {
  tab = game_with_cuttings()
  soak(tab, 1)
  tab.type("Water", "23500")
  expect bottle_label(tab) == ["A · 30.0 ml", "100% blue", "23.5 ml"]
  soak(tab, 2)
  expect tab.is_visible("That won't fit in the bottle.") and cuttings(tab).size == 2
  tab.type("Water", "1000")
  expect bottle_label(tab) == ["A · 7.5 ml", "100% blue", "1.0 ml"]
  tab.click("Bottle C")
  expect tab.value("Water") == "0"
}

test "the dropper moves half a milliliter at a time, and rinsing empties just one bottle" {
  tab = game_with_cuttings()
  soak(tab, 1)
  tab.click("Bottle B")
  soak(tab, 3)
  for _ in 0..3 { tab.click("Drip A into B") }
  expect bottle_label(tab) == ["B · 7.5 ml", "80% crimson, 20% blue", "0.0 ml"]
  tab.click("Rinse out bottle B")
  expect bottle_label(tab)[0] == "B · 0.0 ml" and tab.is_disabled("Rinse out bottle B")
  tab.click("Bottle A")
  expect bottle_label(tab)[0] == "A · 5.0 ml"
}
