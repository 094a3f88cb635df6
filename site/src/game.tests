import test_tabs { css, open_blank_tab, open_tab, wait }
import ./player { cuttings, game_with_cuttings, paused_game }

with test_tabs

test "a reload keeps the cuttings, the bottles and the coins, and doesn't reopen an order" {
  tab = game_with_cuttings()
  player.soak(tab, 1)
  tab.click("Deliver Kingfisher")
  player.soak(tab, 2)
  tab.type("Water", "2000")
  tab.reload()
  expect cuttings(tab) == ["6.0 ml"] and tab.texts(css(".label h3")) == ["A · 7.5 ml"]
  expect tab.texts(css(".purse")) == ["12 coins"]
  expect tab.texts(css(".ticket h3")) == ["Meadow", "Buttercup", "Raspberry"]
}

test "a saved game waits until it's resumed, and can be paused again" {
  tab = paused_game()
  wait(30s)
  expect tab.texts(css(".tag small"))[1] == "paused"
  tab.click("Resume")
  wait(1s)
  expect tab.texts(css(".tag small"))[1] == "climbing"
  tab.click("Pause")
  wait(30s)
  player.cut(tab, 2, 69, 95)
  expect tab.name_of(css(".cutting")).contains("6.0 ml, 100% crimson")
}

test "a reload doesn't turn the clock back on a strip" {
  tab = paused_game()
  tab.click("Resume")
  wait(9s)
  tab.reload()
  expect tab.texts(css(".tag small"))[1] == "crowding the edge"
}

test "a second tab can't sell the same bottle again" {
  first = paused_game()
  player.cut(first, 1, 49, 69)
  player.soak(first, 1)
  second = open_tab("/")
  expect second.is_enabled("Deliver Buttercup")
  first.click("Resume")
  second.click("Resume")
  first.click("Deliver Buttercup")
  wait(3s)
  for tab in [first, second] {
    expect tab.texts(css(".purse")) == ["24 coins"]
    expect tab.texts(css(".ticket h3")) == ["Meadow", "Marigold", "Raspberry"]
  }
}

test "a save that can't be read gives way to a new game" {
  tab = open_blank_tab()
  tab.store(:local, "workshop", `{"coins": 1000}`)
  tab.visit("/")
  expect tab.texts(css(".purse")) == ["0 coins"] and tab.count(css(".tag")) == 2
}
