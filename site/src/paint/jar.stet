// A jar, and the strip that hangs in it.
import browser
import ./brush { Pen, fill_rounded, glass_sheen }
import ./paper { paint_paper, paper_width, ripple_at }
import ../rules/ink { Solvent }
import ../rules/strip { Strip, millimeter, pencil_line, strip_length }

pub const width = 130.0
pub const height = 520.0

// Where the strip hangs in the picture.
pub const strip_top = 30.0
pub const strip_height = 470.0

const jar_top = 408.0
const jar_bottom = 518.0
const jar_radius = 54.0
const surface = 464.0

pub fn paint_jar(pen: Pen, contents: Strip?) {
  pen.translate(width / 2.0, 0)
  paint_back_of_jar(pen)
  if contents is some(strip) {
    paint_strip(pen, strip)
    paint_solvent(pen, strip.solvent)
  }

  paint_front_of_jar(pen)
  paint_peg(pen)
}

fn paint_strip(pen: Pen, strip: Strip) {
  scale = strip_height / F64(strip_length)
  pen.save()
  pen.translate(0, strip_top + strip_height)
  pen.scale(scale, -scale)

  // The glass slide behind the paper holds up whatever is left above a cut.
  pen.fill_style = "rgb(255 255 255 / 0.06)"
  pen.fill_rect(-paper_width / 2.0, 0, paper_width, strip_length)

  pen.begin_path()
  for piece in strip.pieces() {
    pen.rect(-paper_width / 2.0, piece.low, paper_width, piece.high - piece.low)
  }

  pen.clip()
  paint_paper(pen, strip.grains)
  paint_damp(pen, strip)
  paint_pencil_marks(pen)
  pen.restore()
}

fn paint_damp(pen: Pen, strip: Strip) {
  front = min(F64(strip.front) / F64(millimeter), F64(strip.wick_top()) + 1.0)
  pen.begin_path()
  pen.move_to(-paper_width, -1)
  for x in -7..=7 { pen.line_to(x, front + ripple_at(F64(x)) * 1.6) }
  pen.line_to(paper_width, -1)
  pen.global_composite_operation = :multiply
  pen.fill_style = if strip.solvent == :water { "#eff5fd" } else { "#faf5ec" }
  pen.fill()
  pen.stroke_style = "#d8d5cc"
  pen.line_width = 0.3
  pen.stroke()
  pen.global_composite_operation = :source_over
}

fn paint_pencil_marks(pen: Pen) {
  pen.fill_style = "rgb(60 55 50 / 0.4)"
  pen.fill_rect(-paper_width / 2.0, F64(pencil_line) - 0.08, paper_width, 0.16)
  for mark in 5..strip_length by 5 {
    pen.fill_rect(
      -paper_width / 2.0,
      F64(mark) - 0.08,
      if mark % 10 == 0 { 1.4 } else { 0.7 },
      0.16,
    )
  }
}

fn trace_jar(pen: Pen, top: F64, inset: F64) {
  radius = jar_radius - inset
  pen.begin_path()
  pen.round_rect(-radius, top, radius * 2.0, jar_bottom - inset * 2.0 - top, [1.0, 1.0, 14.0, 14.0])
}

fn paint_back_of_jar(pen: Pen) {
  pen.fill_style = "rgb(190 225 230 / 0.07)"
  trace_jar(pen, jar_top, 0.0)
  pen.fill()
}

fn paint_solvent(pen: Pen, solvent: Solvent) {
  tint = if solvent == :water { "96 178 226" } else { "240 178 74" }
  liquid = pen.create_linear_gradient(0, surface, 0, jar_bottom)
  liquid.add_color_stop(0, "rgb({tint} / 0.36)")
  liquid.add_color_stop(1, "rgb({tint} / 0.62)")
  pen.fill_style = liquid
  trace_jar(pen, surface, 3.0)
  pen.fill()
  pen.fill_style = "rgb(255 255 255 / 0.4)"
  pen.fill_rect(3.0 - jar_radius, surface, jar_radius * 2.0 - 6.0, 1.5)
}

fn paint_front_of_jar(pen: Pen) {
  pen.fill_style = glass_sheen(pen, -jar_radius, jar_radius)
  pen.stroke_style = "rgb(220 240 245 / 0.45)"
  pen.line_width = 1.5
  trace_jar(pen, jar_top, 0.0)
  pen.fill()
  pen.stroke()
  pen.fill_style = "rgb(205 228 234 / 0.5)"
  fill_rounded(pen, -jar_radius - 4.0, jar_top - 5.0, jar_radius * 2.0 + 8.0, 6.0, 3.0)
}

fn paint_peg(pen: Pen) {
  pen.fill_style = "#d2a465"
  fill_rounded(pen, -7.0, 1.0, 14.0, strip_top + 1.0, 3.0)
  pen.fill_style = "#a97c43"
  pen.fill_rect(-0.6, 1, 1.2, strip_top + 1.0)
  pen.fill_style = "#6f7478"
  fill_rounded(pen, -8.0, 17.0, 16.0, 3.5, 1.5)
}
