test "a mix lists its dyes by how much there is of each" {
  mix = Mix { yellow: 200, blue: 700 }.plus(Mix { yellow: 50, soot: 50 })
  expect mix.total() == 1000
  expect mix.dyes() == [:blue, :yellow, :soot]
  expect mix.dyes().map(dye => mix.percent(dye)) == [70, 25, 5]
}

test "figures are never rounded up to look better than they are" {
  expect Mix { blue: 999, soot: 1 }.percent(:blue) == 99
  expect Mix {}.percent(:blue) == 0
  expect in_milliliters(3999) == "3.9 ml"
  expect in_milliliters(12_000) == "12.0 ml"
}
