import test_tabs { BrowserTab, css, open_tab, wait }
import ../player { cut, cuttings, resume, ripe_game, soak, statuses }
import ../rules/apprentice
import ../rules/games

with test_tabs

test "a jar is bought once there are coins for it, and can be used at once" {
  set_time_limit(120s)
  expect resume(apprentice.after_orders(3)).is_disabled("Buy a fourth jar for 40 coins")
  tab = resume(apprentice.after_orders(4))
  expect tab.texts(css(".purse")) == ["54 coins"]
  tab.click("Buy a fourth jar for 40 coins")
  expect tab.texts(css(".purse")) == ["14 coins"]
    and tab.is_disabled("Buy a broad nib for 90 coins")
  tab.click("Water in jar 4")
  expect tab.is_visible("Scissors on strip 4")
}

test "just enough coins buy a jar, and a notice says so" {
  tab = resume(games.with_upgrades(0, 40))
  tab.click("Buy a fourth jar for 40 coins")
  expect tab.is_visible("A fourth jar is yours.") and tab.texts(css(".purse")) == ["0 coins"]
}

test "a double click buys the upgrade that's on offer, and not the next one too" {
  set_time_limit(120s)
  tab = resume(apprentice.after_orders(15))
  expect tab.texts(css(".purse")) == ["312 coins"]
  tab.double_click("Buy a fourth jar for 40 coins")
  expect tab.texts(css(".purse")) == ["272 coins"]
  wait(1s)
  tab.double_click("Buy a broad nib for 90 coins")
  expect tab.texts(css(".purse")) == ["182 coins"]
}

test "on a small phone on its side, a tap on the edge of Spirit buys nothing" {
  set_time_limit(120s)
  tab = resume(games.with_upgrades(2, 170), has_touch_screen: true)
  (width, height) = each((568, 320), (640, 360))
  tab.resize(width, height)
  (rack, spirit) = (tab.bounding_box(css(".rack")), tab.bounding_box("Spirit in jar 4"))
  (x, y) = (spirit.x + spirit.width - 3.0, spirit.y + spirit.height / 2.0)
  tab.finger_down(css(".rack"), x - rack.x, y - rack.y)
  tab.finger_up()
  expect tab.texts(css(".purse")) == ["170 coins"] and tab.count(css(".hanging")) == 4
  expect player.tag(tab, 4)[0] == "Lamp black in spirit"
}

// A new game after 15 seconds. The first strip's bands have parted, but it isn't at its best yet.
fn early_game() -> BrowserTab {
  tab = open_tab("/")
  tab.set_frame_rate(4)
  wait(15s)
  tab
}

test "a strip that's cut early waits, until there's no color left on it" {
  set_time_limit(120s)
  tab = early_game()
  cut(tab, 1, 52, 80)
  expect tab.is_visible("Soak cutting 1: 6.5 ml, 100% blue")
  wait(60s)
  expect statuses(tab)[0] == "waiting for you" and tab.count(css(".tag .crowding")) == 0
  cut(tab, 1, 38, 52)
  expect tab.is_visible("Soak cutting 2: 5.5 ml, 100% yellow")
  cut(tab, 1, 22, 38)
  expect tab.is_visible("Soak cutting 3: 6.0 ml, 100% crimson")
  expect statuses(tab)[0] == "no color left"
  tab.click("Throw away the strip in jar 1")
  expect tab.texts(css(".tag span")) == ["Walnut in spirit"]
}

test "a cut strip still waits after a reload, while an uncut one climbs to its best" {
  set_time_limit(120s)
  tab = early_game()
  cut(tab, 1, 52, 80)
  tab.reload()
  expect statuses(tab) == ["waiting for you", "climbing"]
  wait(60s)
  expect statuses(tab) == ["waiting for you", "waiting for you"]
  cut(tab, 1, 38, 52)
  expect tab.is_visible("Soak cutting 2: 5.5 ml, 100% yellow")
  cut(tab, 2, 65, 95)
  expect tab.is_visible("Soak cutting 3: 6.0 ml, 100% crimson")
}

test "strips that have ripened are still waiting after a reload" {
  set_time_limit(120s)
  tab = early_game()
  wait(45s)
  expect statuses(tab) == ["waiting for you", "waiting for you"]
  tab.reload()
  expect statuses(tab) == ["waiting for you", "waiting for you"]
}

test "the first sale sets a cut strip climbing again" {
  set_time_limit(120s)
  tab = early_game()
  cut(tab, 1, 52, 80)
  soak(tab, 1)
  tab.click("Deliver Kingfisher")
  wait(60s)
  expect statuses(tab)[0] == "crowding the edge"
  expect tab.count(css(".station:first-child .tag .crowding")) == 1
  cut(tab, 1, 38, 52)
  expect tab.is_visible("Soak cutting 1: 11.5 ml, 52% crimson, 47% yellow")
}

test "a cut that's refused doesn't stop a strip" {
  set_time_limit(120s)
  tab = early_game()
  cut(tab, 1, 85, 95)
  expect tab.is_visible("There's no ink between those two cuts.") and cuttings(tab) == []
  expect statuses(tab)[0] == "climbing"
  wait(30s)
  cut(tab, 1, 69, 100)
  expect tab.is_visible("Soak cutting 1: 6.5 ml, 100% blue")
}

test "a waiting strip says so wherever its color lies, and not once it has none" {
  tab = ripe_game()

  // This leaves the head of the yellow band right at the new edge.
  cut(tab, 1, 64, 100)
  expect statuses(tab)[0] == "waiting for you" and tab.count(css(".tag .crowding")) == 0

  // Now all of the color is above a gap.
  cut(tab, 1, 5, 30)
  expect statuses(tab)[0] == "waiting for you"
  cut(tab, 1, 30, 64)
  expect statuses(tab) == ["no color left", "waiting for you"]
}
