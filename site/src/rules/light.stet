// How dyes color the light that passes through them, and how two colors are compared.
import colors { Color }
import ./dye { Dye, Mix }

// How strongly something soaks up red, green and blue light. By Beer's law these add up when dyes
// are mixed, so blue and yellow make green, and enough of everything makes black.
pub data Density { red: F64 = 0.0, green: F64 = 0.0, blue: F64 = 0.0 }
pub Density is vector

const dye_densities: List<Density> = Dye.all.map(dye => Density.of(dye.color))

pub fn Density.of(color: Color) -> Density {
  Density {
    red: absorbed(color.red()),
    green: absorbed(color.green()),
    blue: absorbed(color.blue()),
  }
}

pub fn Density.of_dye(dye: Dye) -> Density { dye_densities[Int(dye)] }

// The density of these dyes when they're spread through `volume` microliters of liquid.
pub fn Density.of_solution(dyes: Mix, volume: Int) -> Density {
  var density = Density {}
  if volume <= 0 { return density }
  for dye in Dye.all {
    density += Density.of_dye(dye) * (F64(dyes.amount(dye)) / F64(volume))
  }

  density
}

// The color that's left of white light.
pub fn Density.color(self) -> Color { colors.rgb(passed(@red), passed(@green), passed(@blue)) }

fn absorbed(channel: u8) -> F64 { -colors.srgb_to_linear(F64(channel) / 255.0).ln() }

fn passed(density: F64) -> u8 {
  u8((colors.linear_to_srgb((-density).exp()) * 255.0).round().to_int_clamped(0, 255))
}

// How far apart two colors look. It's their distance in Oklab, where black and white are 1 apart.
pub fn difference(first: Color, second: Color) -> F64 {
  (lightness, a, b) = first.to_oklab()
  (other_lightness, other_a, other_b) = second.to_oklab()
  (lightness - other_lightness).hypot((a - other_a).hypot(b - other_b))
}

pub type Percent = Int where 0 <= it <= 100

// A difference that can just be seen side by side costs about five points.
const points_per_difference = 250.0

pub fn likeness(first: Color, second: Color) -> Percent {
  (100.0 - difference(first, second) * points_per_difference).round().to_int_clamped(0, 100)
}
