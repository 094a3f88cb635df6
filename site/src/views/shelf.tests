import test_tabs { css, open_tab, role }

with test_tabs

test "the chosen ink is the one that's spotted" {
  tab = open_tab("/")
  tab.click("Pot 3: Midnight, not tried yet")
  expect tab.texts(css(".forecast strong")) == ["Midnight"]
  tab.click("Spirit in jar 3")
  expect tab.texts(css(".tag strong")) == ["Lamp black", "Walnut", "Midnight"]
}

test "an empty jar shows how the ink behaved, but only in a solvent that has been tried" {
  tab = open_tab("/")
  expect tab.is_visible(
    role(:img, "Lamp black in water: blue above yellow above crimson above soot")
  )
  expect tab.is_visible(role(:img, "Lamp black is untried in spirit"))
}

test "the notes paint the bands where they really ended up" {
  tab = open_tab("/")
  trial = css(".trial.water canvas")
  box = tab.bounding_box(trial)
  blue = tab.color_at(trial, box.width / 2.0, box.height * 0.2)
  crimson = tab.color_at(trial, box.width / 2.0, box.height * 0.61)
  expect blue.r < 90 and blue.b > 190 and crimson.r > 170 and crimson.g < 50
}

test "Raven's pot is painted black, and Bog oak's brown" {
  tab = open_tab("/")
  (raven, bog_oak) = (css(".pot:nth-child(4) canvas"), css(".pot:nth-child(2) canvas"))
  box = tab.bounding_box(raven)
  black = tab.color_at(raven, box.width / 2.0, box.height * 0.7)
  brown = tab.color_at(bog_oak, box.width / 2.0, box.height * 0.7)
  expect black.r == black.g and black.g == black.b and black.r < 30
  expect brown.r > brown.g + 15 and brown.g > brown.b + 15
}
