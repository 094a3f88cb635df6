fn color_of(dyes: Mix, volume: Int) -> Color { Density.of_solution(dyes, volume).color() }

test "a pure dye has its own color, however much there is" (dye: Dye, amount: u16) {
  volume = Int(amount) + 1
  expect color_of(Mix.by(other => if other == dye { volume } else { 0 }), volume) == dye.color
}

// Each channel is the geometric mean of the two dyes' light, worked out apart from this code.
test "blue and yellow make green" {
  expect color_of(Mix { blue: 500, yellow: 500 }, 1000) == colors.rgb(78, 171, 78)
}

test "water pales a dye, and nothing at all is white" {
  expect color_of(Mix { crimson: 500 }, 1000) == colors.rgb(238, 90, 160)
  expect color_of(Mix {}, 0) == colors.rgb(255, 255, 255)
}

type Dose = Int where 0 <= it <= 4000

// Starting from clear water, this settles the density of every mix.
test "each microliter of a dye counts alike, however little there is" (doses: Map<Dye, Dose>) {
  dyes = Mix.by(dye => doses.get(dye) else 0)
  for volume in [dyes.total() + 1, 30_000] {
    expect Density.of_solution(Mix {}, volume) == Density {}
    for dye in Dye.all {
      more = dyes.with_amount(dye, dyes.amount(dye) + 1)
      gain = Density.of_solution(more, volume) - Density.of_solution(dyes, volume)
      error = gain * F64(volume) - Density.of(dye.color)
      expect error.red.abs() + error.green.abs() + error.blue.abs() < 0.000001
    }
  }
}

test "likeness falls by two and a half points for each hundredth of Oklab's lightness" {
  gray = colors.oklab(0.6, 0.0, 0.0)
  expect likeness(gray, gray) == 100
  expect likeness(gray, colors.oklab(0.64, 0.0, 0.0)) == 90
  expect likeness(colors.rgb(0, 0, 0), colors.rgb(255, 255, 255)) == 0
}

test "no dye passes for another" (dye: Dye, other: Dye) {
  expect dye == other or likeness(dye.color, other.color) < 60
}

test "likeness counts a difference of hue as it does one of lightness" {
  gray = colors.oklab(0.6, 0.0, 0.0)
  expect likeness(gray, colors.oklab(0.6, 0.08, 0.0)) == 80
  expect likeness(gray, colors.oklab(0.6, 0.0, -0.08)) == 80

  // These are 0.12 apart as the crow flies, since 4, 8 and 8 make 12 by Pythagoras.
  expect likeness(gray, colors.oklab(0.64, 0.08, 0.08)) == 70
}

test "likeness is rounded to the nearest point" {
  // These grays are 0.0034 and 0.0135 from the first, which leaves 99.15 and 96.6 points.
  gray = colors.rgb(128, 128, 128)
  expect likeness(gray, colors.rgb(129, 129, 129)) == 99
  expect likeness(gray, colors.rgb(132, 132, 132)) == 97
}
