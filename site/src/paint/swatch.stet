// A stroke of watercolor, whose outline is different for each seed.
import browser
import colors { Color }
import math { tau }
import ./brush { Pen, faded, jitter }
import ../rules/light { Density }

pub const width = 120.0
pub const height = 80.0

// The middle is exactly the color that's given, so that two swatches can be compared by eye.
pub fn paint_swatch(pen: Pen, color: Color, seed: Int) {
  pen.translate(width / 2.0, height / 2.0)
  for wash in 1..=3 {
    pen.fill_style = faded(color, 0.22)
    trace_blot(pen, seed * 5 + wash, 1.0)
    pen.fill()
  }

  // Dye gathers at the rim as a puddle dries.
  pen.fill_style = "{color}"
  pen.stroke_style = faded((Density.of(color) * 1.5).color(), 0.45)
  pen.line_width = 1.1
  trace_blot(pen, seed * 5, 0.9)
  pen.fill()
  pen.stroke()
  pen.clip()
  paint_grain(pen, color, seed)
}

// Pale blooms and specks of paper, which keep clear of the middle.
fn paint_grain(pen: Pen, color: Color, seed: Int) {
  pale = (Density.of(color) * 0.45).color()
  for side in [-1.0, 1.0] {
    (x, y) = (side * width * 0.36, jitter(seed * 3 + side.to_int_clamped()) * height * 0.35)
    bloom = pen.create_radial_gradient(x, y, 0, x, y, width * 0.32)
    bloom.add_color_stop(0, faded(pale, if side < 0.0 { 0.5 } else { 0.22 }))
    bloom.add_color_stop(1, faded(pale, 0.0))
    pen.fill_style = bloom
    pen.fill_rect(-width / 2.0, -height / 2.0, width, height)
  }

  pen.fill_style = faded(pale, 0.3)
  for speck in 0..500 {
    (x, y) =
      (jitter(seed + speck * 2) * width / 2.0, jitter(seed + speck * 2 + 1001) * height / 2.0)
    if x.hypot(y) > 12.0 { pen.fill_rect(x, y, 1.2 + jitter(speck), 0.6) }
  }
}

fn trace_blot(pen: Pen, seed: Int, size: F64) {
  pen.begin_path()
  for step in 0..90 {
    angle = F64(step) / 90.0 * tau
    var reach = size
    for wave in [2, 3, 5, 9, 17] {
      reach += (angle * F64(wave) + jitter(seed * 31 + wave) * tau).sin() * 0.05
        / F64(wave).pow(0.6)
    }

    pen.line_to(
      squared_off(angle.cos()) * reach * width * 0.45,
      squared_off(angle.sin()) * reach * height * 0.44,
    )
  }

  pen.close_path()
}

fn squared_off(x: F64) -> F64 { x.abs().pow(0.55).copysign(x) }
