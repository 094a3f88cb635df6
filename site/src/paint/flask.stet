// A bottle on the bench.
import browser
import colors { Color }
import ./brush { Pen, faded, fill_rounded, glass_sheen }
import ../rules/bottle { Bottle, capacity }
import ../rules/dye { milliliter }
import ../rules/light { Density }

pub const width = 84.0
pub const height = 150.0

const radius = 33.0
const shoulder = 50.0
const floor = 143.0

// What a bottle looks like just now. It lags behind what the bottle holds, so that the level rises
// and new dye sinks in.
pub data Look { volume: F64, density: Density }

pub fn Look.of(bottle: Bottle) -> Look {
  Look { volume: F64(bottle.volume()), density: Density.of_solution(bottle.dyes, bottle.volume()) }
}

pub fn Look.toward(self, goal: Look, share: F64) -> Look {
  Look {
    volume: @volume + (goal.volume - @volume) * share,
    density: @density + (goal.density - @density) * share,
  }
}

pub fn paint_flask(pen: Pen, look: Look, bottle: Bottle) {
  pen.translate(width / 2.0, 0)
  pen.fill_style = "rgb(190 225 230 / 0.08)"
  trace_flask(pen)
  pen.fill()
  if look.volume > 0.0 {
    settled = look.density.color()
    paint_liquid(
      pen,
      look.volume,
      if bottle.is_empty() { settled } else { bottle.color() },
      settled,
    )
  }

  paint_glass(pen)
}

fn level_of(volume: F64) -> F64 { floor - (floor - shoulder) * volume / F64(capacity) }

fn paint_liquid(pen: Pen, volume: F64, at_top: Color, at_bottom: Color) {
  level = level_of(volume)
  liquid = pen.create_linear_gradient(0, level, 0, floor + 1.0)
  liquid.add_color_stop(0, "{at_top}")
  liquid.add_color_stop(1, "{at_bottom}")
  pen.fill_style = liquid
  pen.shadow_color = faded(at_bottom, 0.6)
  pen.shadow_blur = 16
  pen.begin_path()
  pen.round_rect(2.5 - radius, level, radius * 2.0 - 5.0, floor - level + 1.0, [0.0, 0.0, 6.0, 6.0])
  pen.fill()
  pen.shadow_blur = 0
  pen.fill_style = "rgb(255 255 255 / 0.35)"
  pen.fill_rect(2.5 - radius, level, radius * 2.0 - 5.0, 1.2)
}

fn trace_flask(pen: Pen) {
  pen.begin_path()
  pen.move_to(-10, 8)
  pen.line_to(-10, 22)
  pen.bezier_curve_to(-10, 32, -radius, 28, -radius, shoulder)
  pen.arc_to(-radius, height - 1.0, 0, height - 1.0, 9)
  pen.arc_to(radius, height - 1.0, radius, shoulder, 9)
  pen.line_to(radius, shoulder)
  pen.bezier_curve_to(radius, 28, 10, 32, 10, 22)
  pen.line_to(10, 8)
}

fn paint_glass(pen: Pen) {
  pen.fill_style = glass_sheen(pen, -radius, radius)
  pen.stroke_style = "rgb(220 240 245 / 0.5)"
  pen.line_width = 1.3
  trace_flask(pen)
  pen.fill()
  pen.stroke()
  pen.fill_style = "rgb(170 195 202)"
  fill_rounded(pen, -14.0, 4.0, 28.0, 6.0, 3.0)
  pen.fill_style = "rgb(255 255 255 / 0.45)"
  for mark in 5..=capacity / milliliter by 5 {
    length = if mark % 10 == 0 { 12.0 } else { 7.0 }
    pen.fill_rect(radius - 3.0 - length, level_of(F64(mark * milliliter)), length, 0.8)
  }
}
