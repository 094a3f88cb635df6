import test_tabs { css, wait }
import ../player { cut, game_with_cuttings, ledger, paused_game, resume, soak }
import ../rules/apprentice
import ../rules/order { Order }

with test_tabs

test "a swatch shows the bottle that was delivered, and not the color that was ordered" {
  tab = game_with_cuttings()
  tab.click("Swatch book, 0 of 24 colors")
  expect tab.is_visible("Each bottle that you deliver leaves a stroke of its color here.")
  tab.click("Close")
  soak(tab, 1)
  tab.type("Water", "600")
  tab.click("Deliver Kingfisher")
  tab.click("Swatch book, 1 of 24 colors")
  expect tab.texts(css(".swatch h3, .swatch small"))
    == ["Kingfisher", "7.1 ml for the bird painter", "100% blue, with 0.6 ml of water"]
  expect tab.texts(css(".swatch p")) == ["★★★ 95%"] and tab.count(css(".swatch .earned")) == 2
  expect tab.texts(css(".progress")) == ["1 of 24 colors, and 2 stars."]

  // Blue at 65 parts in 71 is (24, 147, 225).
  box = tab.bounding_box(css(".swatch canvas"))
  color = tab.color_at(css(".swatch canvas"), box.width / 2.0, box.height / 2.0)
  expect (color.r, color.g, color.b) == (24, 147, 225)
}

test "the ledger follows each dye to where it went" {
  tab = game_with_cuttings()
  soak(tab, 1)
  tab.click("Deliver Kingfisher")
  soak(tab, 2)
  tab.click("Throw away the strip in jar 1")
  expect ledger(tab) == [
    "Yellow 5.5 0.0 0.0 5.5 0.0 0.0",
    "Orange 8.5 8.5 0.0 0.0 0.0 0.0",
    "Crimson 12.0 6.0 6.0 0.0 0.0 0.0",
    "Violet 0.0 0.0 0.0 0.0 0.0 0.0",
    "Blue 10.0 3.5 0.0 0.0 6.5 0.0",
    "Green 0.0 0.0 0.0 0.0 0.0 0.0",
    "Soot 4.0 2.0 0.0 0.0 0.0 2.0",
  ]
}

test "the ledger doesn't round, so a row adds up after the dropper has split a blend" {
  tab = game_with_cuttings()
  soak(tab, 1)
  soak(tab, 2)
  tab.click("Bottle B")
  tab.click("Drip A into B")
  tab.click("Rinse out bottle B")

  // Half a milliliter of 5.5 parts of yellow to 6.5 of blue has 229 microliters of yellow.
  rows = ledger(tab)
  expect rows[0] == "Yellow 5.5 0.0 0.0 5.271 0.0 0.229"
  expect rows[4] == "Blue 10.0 3.5 0.0 6.229 0.0 0.271"
  expect player.ledger_headings(tab)
    == ["Dye", "Spotted", "On strips", "In cuttings", "In bottles", "Delivered", "Waste"]
}

test "the ink waits while the book is open" {
  tab = paused_game()
  tab.click("Resume")
  tab.click(css(".book-button"))
  wait(30s)
  tab.press("escape")
  cut(tab, 2, 69, 95)
  expect tab.name_of(css(".cutting")).contains("100% crimson")
}

test "the last color opens the finished book, and the customers come round again" {
  set_time_limit(120s)
  var workshop = apprentice.after_orders(23)
  apprentice.blend(edit workshop, Order { number: 23 })
  tab = resume(workshop)
  tab.click("Deliver True black")
  expect tab.has_text(css(".progress"), "Every color, and all from black and brown.")
  expect tab.count(css(".swatch")) == 24 and tab.count(css(".blank")) == 0
  tab.click("Close")
  expect tab.texts(css(".ticket h3")) == ["Kingfisher", "Buttercup", "Raspberry"]
  expect tab.texts(css(".terms"))[0] == "8.0 ml for 8 coins"
}
