import test_tabs { css, open_tab }

with test_tabs

test "a strip can be thrown away, and another hung in its jar" {
  tab = open_tab("/")
  expect tab.texts(css(".tag span")) == ["Lamp black in water", "Walnut in spirit"]
  tab.click("Throw away the strip in jar 1")
  expect tab.texts(css(".tag span")) == ["Walnut in spirit"]
  tab.click("Spirit in jar 1")
  expect tab.texts(css(".tag span"))[0].ends_with("in spirit")
}
