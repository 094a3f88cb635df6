// The sizes of window that tests try, as widths and heights in pixels.

pub const phones_on_their_sides: List<(Int, Int)> = [(568, 320), (667, 375), (844, 390), (932, 430)]

// These are on both sides of each width where the layout changes, and tall enough for the rack.
const upright_and_large: List<(Int, Int)> = [
  (320, 640), (360, 740), (390, 664), (600, 900), (800, 1100), (801, 1100), (1152, 700),
  (1153, 650), (1920, 1080),
]

pub const usual = upright_and_large + phones_on_their_sides

// Besides the usual screens, these go through the widths from 320 up, both upright and on their
// side.
pub fn many() -> List<(Int, Int)> {
  usual
    + [
      (384, 800), (385, 800), (592, 800), (593, 800), (640, 360), (320, 256), (400, 300),
      (495, 320), (496, 320), (480, 320), (568, 260), (820, 1180), (1280, 650),
    ]
    + List.filled_by(12, step => (331 + step * step * 8, 800))
    + List.filled_by(8, step => (480 + step * step * 13, 340))
}
