// Small helpers that the paintings share.
import browser
import colors { Color }

pub type Pen = CanvasRenderingContext2D

pub fn faded(color: Color, opacity: F64) -> Text {
  "rgb({color.red()} {color.green()} {color.blue()} / {opacity})"
}

// A number from -1 to 1 that looks random, but is the same in every frame.
pub fn jitter(seed: Int) -> F64 {
  ((F64(seed) * 12.9898).sin() * 43758.5453).floor_mod(1.0) * 2.0 - 1.0
}

pub fn fill_rounded(pen: Pen, x: F64, y: F64, width: F64, height: F64, radius: F64) {
  pen.begin_path()
  pen.round_rect(x, y, width, height, [radius])
  pen.fill()
}

// The sheen of a round glass vessel, from its left side to its right.
pub fn glass_sheen(pen: Pen, left: F64, right: F64) -> CanvasGradient {
  sheen = pen.create_linear_gradient(left, 0, right, 0)
  for (at, opacity) in [
    (0.0, 0.26), (0.07, 0.05), (0.14, 0.2), (0.22, 0.03), (0.86, 0.02), (1.0, 0.2),
  ] {
    sheen.add_color_stop(at, "rgb(255 255 255 / {opacity})")
  }

  sheen
}
