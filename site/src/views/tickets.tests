import test_tabs { BrowserTab, css }
import ../player { game_with_cuttings, resume, soak }
import ../rules/apprentice
import ../rules/dye { Mix }
import ../rules/games
import ../rules/order { Order }
import ../rules/strip { Span }

with test_tabs

test "only the order that the bottle matches will take it, and it pays once" {
  tab = game_with_cuttings()
  expect tab.texts(css(".ticket h3")) == ["Kingfisher", "Buttercup", "Raspberry"]
  expect tab.texts(css(".terms")) == List.filled(3, "4.0 ml for 8 coins")
  expect tab.is_disabled("Deliver Buttercup")
  soak(tab, 2)
  expect tab.texts(css(".advice"))
    == ["Not close. Start from blue.", "That's the very color!", "Not close. Start from crimson."]
  expect tab.texts(css(".ready .match strong")) == ["100%"]
  expect tab.is_disabled("Deliver Kingfisher") and tab.is_disabled("Deliver Raspberry")

  tab.double_click("Deliver Buttercup")
  expect tab.is_visible("Buttercup joins your swatch book. You're paid 12 coins, with a tip of 4.")
  expect tab.texts(css(".purse")) == ["12 coins"]
  expect tab.texts(css(".ticket h3")) == ["Kingfisher", "Meadow", "Raspberry"]
  expect tab.texts(css(".label h3")) == ["A · 0.0 ml"]
}

test "an order follows the bottle in use, and says how short it is" {
  tab = game_with_cuttings()
  soak(tab, 1)
  tab.click("Bottle B")
  for _ in 0..7 { tab.click("Drip A into B") }
  expect tab.texts(css(".advice"))[0] == "Good, but 0.5 ml short."
  expect tab.is_disabled("Deliver Kingfisher")
  tab.type("Water", "3000")
  expect tab.texts(css(".advice"))[0] == "Too pale. Use less water."
  tab.type("Water", "0")
  tab.click("Drip A into B")
  tab.click("Deliver Kingfisher")
  expect tab.texts(css(".purse, .label h3")) == ["12 coins", "B · 0.0 ml"]
  tab.click("Bottle A")
  expect tab.texts(css(".label h3")) == ["A · 2.5 ml"]
}

test "each order shows its own color, with the bottle's laid over it" {
  tab = game_with_cuttings()
  soak(tab, 2)
  sample = css(".ticket[aria-label=Raspberry] canvas")
  box = tab.bounding_box(sample)
  color = tab.color_at(sample, box.width / 2.0, box.height / 2.0)
  expect (color.r, color.g, color.b) == (222, 26, 98)
  expect tab.attribute(css(".ticket[aria-label=Raspberry] .yours"), "style")
    == "background-color: rgb(250, 208, 22);"

  tab.resize(390, 800)
  expect tab.texts(css(".reminder span"))
    == ["Kingfisher, 4 ml", "Buttercup, 4 ml", "Raspberry, 4 ml"]
}

// An order's match, and then its advice.
fn verdict(tab: BrowserTab, label: Literal) -> List<Text> {
  tab.texts(css(".ticket[aria-label={label}] :is(.match strong, .advice)"))
}

test "a near miss is told what to add, and sells once that's done" {
  set_time_limit(120s)
  var workshop = games.ripe_workshop()
  workshop.hang(2, workshop.shelf.find(:raven) else panic("it's there from the start"), :water)
  while workshop.is_developing() { workshop.pass_time(100) }
  for bottle, (jar, low, high) in [(0, 69, 100), (2, 50, 100), (0, 49, 69)] {
    workshop.soak(workshop.cut(jar, Span { low, high }), bottle)
  }

  tab = resume(workshop)
  expect tab.texts(css(".label h3, .contents")) == ["A · 6.5 ml", "100% blue"]
  expect verdict(tab, "Buttercup") == ["0%", "Not close. Start from yellow."]
  tab.click("Deliver Kingfisher")
  tab.click("Bottle B")
  expect tab.texts(css(".label h3, .contents")) == ["B · 8.0 ml", "100% green"]
  expect verdict(tab, "Meadow") == ["87%", "It needs more yellow."]
  for _ in 0..2 { tab.click("Drip C into B") }
  expect verdict(tab, "Meadow") == ["92%", "That will do nicely."]
  tab.click("Deliver Meadow")
  expect tab.texts(css(".purse")) == ["24 coins"]
}

test "water doesn't make an order turn good dye away, or take the wrong one" {
  var workshop = games.ripe_workshop()
  for bottle, (low, high) in [(69, 100), (49, 69), (30, 49)] {
    workshop.soak(workshop.cut(0, Span { low, high }), bottle)
  }

  _ = workshop.deliver(workshop.orders[2], 2)
  tab = resume(workshop)
  tab.type("Water", "6000")
  expect verdict(tab, "Meadow") == ["47%", "It needs more yellow."]
  expect verdict(tab, "Buttercup") == ["24%", "Not close. Start from yellow."]
  tab.click("Bottle B")
  expect verdict(tab, "Meadow")[1] == "It needs more blue."
  tab.type("Water", "12000")
  expect verdict(tab, "Meadow") == ["26%", "It needs more blue."]
}

test "a full bottle is told to make room, until a drip has made some" {
  set_time_limit(120s)
  var workshop = apprentice.after_orders(5)
  for _ in 0..6 {
    apprentice.blend(edit workshop, Order { number: 5 })
    workshop.set_water(0, 0)
  }

  tab = resume(workshop)
  tab.type("Water", "12000")
  expect tab.texts(css(".label h3, .contents")) == ["A · 30.0 ml", "100% crimson"]
  expect verdict(tab, "Rose")[1] == "Too strong. Drip some out, then add water."
  for name in ["Bottle B", "Drip A into B", "Bottle A"] { tab.click(name) }
  expect verdict(tab, "Rose")[1] == "Too strong. Add water."
}

test "a full bottle that's too pale isn't told to make room, and a fair match earns no tip" {
  tab = player.ripe_game()
  player.cut(tab, 1, 69, 99)
  soak(tab, 1)
  tab.type("Water", "23500")
  expect verdict(tab, "Kingfisher")[1] == "Too pale. Use less water."
  tab.type("Water", "1000")
  expect verdict(tab, "Kingfisher")[0] == "92%"
  tab.click("Deliver Kingfisher")
  expect tab.is_visible("Kingfisher joins your swatch book. You're paid 8 coins.")
}

test "an impurity of less than a fiftieth shows in the match, and in the pay" {
  tab = player.ripe_game()
  player.cut(tab, 1, 49, 72)
  soak(tab, 1)
  expect player.saved_in(tab).bottles[0].dyes == Mix { yellow: 5500, blue: 100 }
  expect verdict(tab, "Buttercup") == ["96%", "That will do nicely."]
  tab.click("Deliver Buttercup")
  expect tab.texts(css(".purse")) == ["10 coins"]
}

test "an order whose dye is in a muddy bottle says to part it again" {
  tab = player.ripe_game()
  player.cut(tab, 1, 49, 100)
  soak(tab, 1)
  tab.type("Water", "6000")
  part_it = "It's all in there. Part it again."
  expect tab.texts(css(".advice")) == [part_it, part_it, "Not close. Start from crimson."]
}
