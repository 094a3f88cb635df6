import test_tabs { css }
import ../player { resume }
import ../rules/apprentice

with test_tabs

test "a jar is bought once there are coins for it, and can be used at once" {
  set_time_limit(120s)
  expect resume(apprentice.after_orders(3)).is_disabled("Buy a fourth jar for 40 coins")
  tab = resume(apprentice.after_orders(4))
  expect tab.texts(css(".purse")) == ["54 coins"]
  tab.click("Buy a fourth jar for 40 coins")
  expect tab.texts(css(".purse")) == ["14 coins"]
    and tab.is_disabled("Buy a broad nib for 90 coins")
  tab.click("Water in jar 4")
  expect tab.is_visible("Scissors on strip 4")
}
