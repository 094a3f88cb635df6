// A squat pot of ink, with a cork in it unless it's the one in use.
import browser
import colors { Color }
import ./brush { Pen, fill_rounded, glass_sheen }

pub const width = 56.0
pub const height = 58.0

pub fn paint_pot(pen: Pen, ink: Color, is_open: Bool) {
  pen.translate(width / 2.0, 0)
  if is_open { paint_nib(pen) } else { paint_cork(pen) }

  pen.fill_style = "rgb(205 228 234 / 0.3)"
  trace_pot(pen, 0.0)
  pen.fill()
  pen.fill_style = "{ink}"
  trace_pot(pen, 2.5)
  pen.fill()
  pen.fill_style = glass_sheen(pen, -25.0, 25.0)
  trace_pot(pen, 0.0)
  pen.fill()
  pen.fill_style = "rgb(170 195 202)"
  fill_rounded(pen, -12.0, 17.0, 24.0, 5.0, 2.0)
}

fn trace_pot(pen: Pen, inset: F64) {
  pen.begin_path()
  pen.round_rect(inset - 25.0, inset + 22.0, 50.0 - inset * 2.0, 36.0 - inset * 2.4, [
    15.0, 15.0, 5.0, 5.0,
  ])
}

fn paint_cork(pen: Pen) {
  pen.fill_style = "#c1915a"
  fill_rounded(pen, -8.0, 8.0, 16.0, 12.0, 2.5)
}

fn paint_nib(pen: Pen) {
  pen.stroke_style = "#e6bd6a"
  pen.line_width = 3.5
  pen.line_cap = :round
  pen.begin_path()
  pen.move_to(-2, 24)
  pen.line_to(13, 2.5)
  pen.stroke()
}
