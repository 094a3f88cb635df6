import json
import test_tabs { BrowserTab, css, open_blank_tab, open_tab, role, wait }
import ./player { cuttings, game_with_cuttings, open_save, paused_game, resume, saved_in, statuses }
import ./rules/apprentice
import ./rules/games

with test_tabs

test "a reload keeps the cuttings, the bottles and the coins, and doesn't reopen an order" {
  tab = game_with_cuttings()
  player.soak(tab, 1)
  tab.click("Deliver Kingfisher")
  player.soak(tab, 2)
  tab.type("Water", "2000")
  tab.reload()
  expect cuttings(tab) == ["6.0 ml"] and tab.texts(css(".label h3")) == ["A · 7.5 ml"]
  expect tab.texts(css(".purse")) == ["12 coins"]
  expect tab.texts(css(".ticket h3")) == ["Meadow", "Buttercup", "Raspberry"]
}

test "a saved game waits until it's resumed, and can be paused again" {
  tab = paused_game()
  wait(30s)
  expect statuses(tab)[1] == "paused"
  tab.click("Resume")
  wait(1s)
  expect statuses(tab)[1] == "climbing"
  tab.click("Pause")
  wait(30s)
  player.cut(tab, 2, 69, 95)
  expect tab.name_of(css(".cutting")).contains("6.0 ml, 100% crimson")
}

test "a reload doesn't turn the clock back on a strip" {
  tab = paused_game()
  tab.click("Resume")
  wait(9s)
  tab.reload()
  expect statuses(tab)[1] == "crowding the edge"
}

test "a second tab can't sell the same bottle again" {
  first = paused_game()
  player.cut(first, 1, 49, 69)
  player.soak(first, 1)
  second = open_tab("/")
  expect second.is_enabled("Deliver Buttercup")
  first.click("Resume")
  second.click("Resume")
  first.click("Deliver Buttercup")
  wait(3s)
  for tab in [first, second] {
    expect tab.texts(css(".purse")) == ["24 coins"]
    expect tab.texts(css(".ticket h3")) == ["Meadow", "Marigold", "Raspberry"]
  }
}

const question = "Your saved game couldn't be read."

test "a save that's been cut short is kept until the player agrees to a new game" {
  set_time_limit(120s)
  damaged = json.encode(apprentice.after_orders(15)).first_bytes(500)
  tab = open_save(damaged)
  expect tab.is_visible(question)
  for key in ["escape", "p", "?"] { tab.press(key) }
  wait(10s)
  tab.reload()
  expect tab.is_visible(question) and tab.stored(:local, "workshop") == damaged

  tab.click("Start a new game")
  expect tab.texts(css(".purse, .tag small")) == ["0 coins", "climbing", "climbing"]
  tab.reload()
  expect not tab.is_visible(question) and tab.texts(css(".purse")) == ["0 coins"]
}

test "two tabs both ask about a save that's turned away, and one answer does for both" {
  first = open_save(json.encode(games.after_first_sale()).replace(`"coins":12`, `"coins":1000`))
  second = open_tab("/")
  expect first.is_visible(question) and second.is_visible(question)
  first.click("Start a new game")
  wait(1s)
  expect not second.is_visible(question) and second.is_visible("The ink is paused.")
  expect second.texts(css(".purse, .tag small")) == ["0 coins", "paused", "paused"]
  expect statuses(first) == ["climbing", "climbing"]
}

// The first few aren't a game at all, and each of the rest breaks one of a game's rules.
fn unreadable_saves() -> List<Text> {
  sound = json.encode(games.after_first_sale())
  [
    "",
    "null",
    sound.first_bytes(sound.size - 1),
    sound.replace(`"walnut"`, `"an ink from a later version"`),
    sound.replace(`"coins":12`, `"coins":13`),
    sound.replace(`"blue":6500`, `"blue":6501`),
    sound.replace(`"low":69`, `"low":50`),
    sound.replace(`,{"number":2}`, ""),
  ]
}

test "whatever is wrong with a save, the page asks, and only its one button replaces it" {
  set_time_limit(120s)
  tab = open_blank_tab()
  for damaged in unreadable_saves() {
    tab.store(:local, "workshop", damaged)
    tab.visit("/")
    tab.set_frame_rate(4)
    for key in ["escape", "escape", "escape", "enter", "space", "p", "p", "s", "?"] {
      tab.press(key)
    }

    tab.hide()
    tab.show()
    wait(3s)
    expect tab.stored(:local, "workshop") == damaged
    expect tab.is_visible(question) and tab.count(css("button, input, [role=slider]")) == 1
    tab.click("Start a new game")
    expect saved_in(tab).book.is_empty() and not tab.is_visible(question)
  }
}

test "a tab that's asking follows the next save that can be read, and no other, even if it slept" {
  tab = open_save("")
  is_heard = each(true, false)
  for text in [some("null"), none, some(json.encode(games.after_first_sale()))] {
    expect tab.is_visible(question)
    tab.hide()
    tab.store(:local, "workshop", text, is_heard: is_heard)
    tab.show()
    wait(3s)
    expect tab.stored(:local, "workshop") == text
  }

  expect not tab.is_visible(question) and tab.is_visible("The ink is paused.")
  expect tab.texts(css(".purse")) == ["12 coins"]
  tab.click("Throw away the strip in jar 1")
  expect saved_in(tab).jars[0] is none and saved_in(tab).coins == 12
}

test "an answer that comes just after another tab has saved doesn't replace that game" {
  tab = open_save("")
  tab.store(:local, "workshop", json.encode(games.after_first_sale()), is_heard: false)
  tab.click("Start a new game")
  expect tab.texts(css(".purse")) == ["12 coins"] and saved_in(tab) == games.after_first_sale()
}

test "with no save at all, a new game starts without asking" {
  tab = open_tab("/")
  expect not tab.is_visible(question)
  expect tab.texts(css(".purse, .tag small")) == ["0 coins", "climbing", "climbing"]
}

// The game is paused, so nothing but the move itself can have saved it.
test "each control makes its own move and no other, and saves it at once" {
  set_time_limit(120s)
  var expected = games.after_first_sale()
  tab = resume(expected)
  for (jar, low, high) in [(0, 49, 69), (0, 30, 49), (1, 10, 20)] {
    player.cut(tab, jar + 1, low, high)
    _ = expected.cut(jar, Span { low, high })
    expect saved_in(tab) == expected
  }

  tab.click("Throw away cutting 3")
  expected.discard_cutting(2)
  expect saved_in(tab) == expected
  tab.click("Put back")
  _ = expected.put_back()
  expect saved_in(tab) == expected
  tab.click("Throw away the strip in jar 2")
  expected.discard_strip(1)
  expect saved_in(tab) == expected
  for (slot, name, number) in [(0, "Bottle B", 1), (1, "Bottle C", 2)] {
    tab.click(name)
    player.soak(tab, slot + 1)
    expected.soak(slot, number)
    expect saved_in(tab) == expected
  }

  tab.type("Water", "200")
  expected.set_water(2, 200)
  expect saved_in(tab) == expected
  tab.click("Drip B into C")
  expected.pour(1, 2, 500)
  expect saved_in(tab) == expected
  tab.click("Part again")
  expect saved_in(tab) == expected
  tab.click("Water in jar 2")
  expected.part_again(1, 2, :water)
  expect saved_in(tab) == expected
  tab.click("Drip B into C")
  expected.pour(1, 2, 500)
  tab.click("Rinse out bottle C")
  expected.rinse(2)
  expect saved_in(tab) == expected
  tab.click("Bottle B")
  tab.click("Deliver Buttercup")
  _ = expected.deliver(Order { number: 1 }, 1)
  expect saved_in(tab) == expected
  tab.click("Pot 4: Raven, not tried yet")
  tab.click("Spirit in jar 3")
  expected.hang(2, 3, :spirit)
  expect saved_in(tab) == expected
}

test "a finished book is kept, and so is the sale that comes after it" {
  set_time_limit(120s)
  var start = apprentice.after_orders(23)
  apprentice.blend(edit start, Order { number: 23 })
  start.pour(0, 2, start.bottles[0].volume())
  apprentice.blend(edit start, Order { number: 24 })
  tab = resume(start)
  tab.click("Bottle C")
  tab.click("Deliver True black")
  tab.reload()
  expect tab.is_visible("Swatch book, 24 of 24 colors")
  tab.click("Deliver Kingfisher")
  tab.reload()

  // Both are perfect matches, so they pay half as much again as 40 and 8 coins.
  expect tab.texts(css(".purse")) == ["{start.coins + 60 + 12} coins"]
  expect tab.texts(css(".ticket h3")) == ["Meadow", "Buttercup", "Raspberry"]
}

// The page follows each game that's stored, and pauses, so only the move can have saved it.
test "a move is saved at once however far the game has got, through two rounds of orders" {
  set_time_limit(480s)
  var expected = Workshop.opening(7)
  tab = resume(expected)
  for number in 0..48 {
    order = Order { number }
    apprentice.blend(edit expected, order)
    if expected.for_sale() is some(upgrade) and expected.coins >= upgrade.price {
      expected.buy(upgrade)
    }

    tab.store(:local, "workshop", json.encode(expected))
    tab.click("Deliver {order.shade().label}")
    _ = expected.deliver(order, 0)
    expect saved_in(tab) == expected
    if expected.book.size == 24 { tab.click("Close") }
  }
}

// What's saved once these steps have been taken from this start.
fn outcome(tab: BrowserTab, start: Workshop, steps: fn()) -> Workshop {
  tab.store(:local, "workshop", json.encode(start))
  tab.reload()
  steps()
  saved_in(tab)
}

// The dropper is the one control that's meant to be pressed again and again.
test "a double click on any button makes the move that one click does, and no other" {
  set_time_limit(480s)
  start = games.ready_for_every_move()
  tab = resume(start)
  labels = player.buttons(tab).filter(label => not label.starts_with("Drip"))
  for kind in [
    "Buy", "Deliver", "Part again", "Put back", "Rinse", "Soak", "Throw away", "Water in",
  ] {
    expect labels.any(label => label.starts_with(kind))
  }

  repeated = labels.filter(label => {
    outcome(tab, start, () => tab.double_click(label))
      != outcome(tab, start, () => tab.click(label))
  })

  expect repeated == []
}

test "a drip that won't fit is explained, and changes nothing" {
  tab = game_with_cuttings()
  player.soak(tab, 1)
  tab.click("Bottle B")
  tab.type("Water", "29600")
  before = saved_in(tab)
  tab.click("Drip A into B")
  expect tab.is_visible("That won't fit in the bottle.") and saved_in(tab) == before
  expect tab.texts(css(".label h3")) == ["B · 29.6 ml"]
}

test "a save whose coins don't add up is neither followed nor loaded" {
  tab = paused_game()
  tab.store(
    :local,
    "workshop",
    json.encode(games.after_first_sale()).replace(`"coins":12`, `"coins":13`),
  )
  wait(1s)
  expect tab.texts(css(".purse")) == ["12 coins"]
  tab.reload()
  expect tab.is_visible(question) and tab.count(css(".purse")) == 0
}

test "an open game outlives its save being erased, and is saved again by the next move" {
  tab = paused_game()
  tab.store(:local, "workshop", none, is_heard: each(true, false))
  tab.hide()
  tab.show()
  wait(1s)
  expect tab.texts(css(".purse")) == ["12 coins"]
  tab.click("Throw away the strip in jar 1")
  expect saved_in(tab).book == games.after_first_sale().book
}

test "a tab that follows another one pauses, and drops the cut that it had begun" {
  first = paused_game()
  second = open_tab("/")
  second.click("Resume")
  second.press_in(player.scissors(2), "enter")
  expect second.count(css(".cut-line")) == 2 and not second.is_visible("The ink is paused.")
  first.click("Throw away the strip in jar 1")
  wait(1s)
  expect second.texts(css(".tag span")) == ["Walnut in spirit"]
  expect second.count(css(".cut-line")) == 0 and second.is_visible("The ink is paused.")
}

// A browser freezes a tab that's out of sight, and it isn't told what the others save meanwhile.
test "a tab that slept through a sale doesn't offer that order again" {
  var elsewhere = games.after_first_sale()
  elsewhere.soak(elsewhere.cut(0, Span { low: 49, high: 69 }), 0)
  tab = resume(elsewhere)
  expect tab.is_enabled("Deliver Buttercup")
  tab.hide()
  _ = elsewhere.deliver(Order { number: 1 }, 0)
  tab.store(:local, "workshop", json.encode(elsewhere), is_heard: false)
  tab.show()
  wait(1s)
  expect tab.texts(css(".ticket h3")) == ["Meadow", "Marigold", "Raspberry"]
  expect tab.texts(css(".purse")) == ["24 coins"]
}

test "moves that there was no room to save aren't taken back when the tab is shown again" {
  tab = game_with_cuttings()
  tab.set_storage_full(true)
  player.soak(tab, 1)
  tab.click("Deliver Kingfisher")
  expect saved_in(tab).coins == 0
  tab.hide()
  tab.show()
  wait(1s)
  expect tab.texts(css(".purse")) == ["12 coins"]
}

test "a tab that comes back to no news goes on from where it was" {
  tab = paused_game()
  tab.click("Resume")
  wait(1s)
  before = saved_in(tab)
  tab.hide()
  tab.show()
  expect not tab.is_visible("The ink is paused.")
  tab.click("Pause")
  expect saved_in(tab).jars != before.jars
}
