// Paper, and the dye in it. Everything here is in millimeters, with x measured from the middle of
// the strip and y going up from its foot.
import browser
import colors { Color }
import ./brush { Pen, jitter }
import ../rules/dye { Dye }
import ../rules/ink { grain_size }
import ../rules/light { Density }
import ../rules/strip { Grain, millimeter, strip_length }

pub const paper_width = 13.0
const paper_color = colors.rgb(251, 247, 237)

// The paper is worked out as a small picture, which the browser stretches and smooths.
const rows_per_millimeter = 2
const row_count = strip_length * rows_per_millimeter
const column_count = 26

// How many rows a grain's stain reaches, above it and below.
const stain_reach = 4

// A dye shows its own color where there are this many grains of it in a millimeter.
const full_strength = 7.5

// How well the paper takes dye at each pixel. It's mottled, and fades toward the edges.
const absorbency: List<F64> = List.filled_by(row_count * column_count, pixel => {
  from_edge = paper_width / 2.0 - x_of(pixel % column_count).abs() + jitter(pixel) * 0.15
  (from_edge / 1.7).clamp(0.0, 1.0) * (0.965 + 0.035 * jitter(pixel * 3))
})

const column_lifts: List<F64> =
  List.filled_by(column_count, column => { ripple_at(x_of(column)) * F64(rows_per_millimeter) })

fn x_of(column: Int) -> F64 {
  ((F64(column) + 0.5) / F64(column_count) - 0.5) * paper_width
}

var scratch: OffscreenCanvas? = none

// Paints a whole strip's length. The caller clips it to the paper that's really there.
pub fn paint_paper(pen: Pen, grains: [Grain]) {
  sheet = @scratch else OffscreenCanvas(column_count, row_count)
  @scratch = sheet
  image = ImageData(pixels(stains(grains).map(stain => stain.color())), column_count, row_count)

  // This keeps the sheet off the GPU, where a restart would take it away while it's needed.
  (sheet.get_context("2d", will_read_frequently: true) else return).put_image_data(image, 0, 0)
  pen.draw_image(sheet, -paper_width / 2.0, 0, paper_width, strip_length)
}

fn pixels(rows: [Color]) -> List<u8> {
  var bytes = List.filled(row_count * column_count * 4, u8(255))
  for pixel, uptake in absorbency {
    place = (F64(pixel / column_count) - column_lifts[pixel % column_count]).clamp(
      0.0,
      F64(row_count) - 1.01,
    )
    row = place.to_int_clamped(0, row_count)
    (below, above, share) = (rows[row], rows[row + 1], place - F64(row))
    bytes[pixel * 4] = dyed(paper_color.red(), below.red(), above.red(), share, uptake)
    bytes[pixel * 4 + 1] = dyed(paper_color.green(), below.green(), above.green(), share, uptake)
    bytes[pixel * 4 + 2] = dyed(paper_color.blue(), below.blue(), above.blue(), share, uptake)
  }

  bytes
}

// One channel of a pixel that's `share` of the way from one row to the next.
fn dyed(paper: u8, below: u8, above: u8, share: F64, uptake: F64) -> u8 {
  stain = F64(below) + (F64(above) - F64(below)) * share
  u8((F64(paper) * (1.0 - uptake * (1.0 - stain / 255.0))).to_int_clamped(0, 255))
}

// Solvent runs a little faster up the middle of a strip than up its edges.
pub fn ripple_at(x: F64) -> F64 { 0.3 - 0.024 * x * x + 0.12 * (x * 1.3).sin() }

// How much light the dye soaks up in each row. Crowded dye is shown a little lighter than it is, so
// that a narrow band keeps its hue.
fn stains(grains: [Grain]) -> List<Density> {
  var rows = List.filled(row_count, Density {})
  for dye in Dye.all {
    for row, crowd in crowding(grains, dye) {
      if crowd > 0.0 {
        rows[row] += Density.of_dye(dye) * (crowd / full_strength).pow(0.65)
      }
    }
  }

  rows
}

// The grains of one dye per millimeter, in each row. A small grain counts for less.
fn crowding(grains: [Grain], dye: Dye) -> List<F64> {
  var rows = List.filled(row_count, 0.0)
  reach = F64(stain_reach)
  for grain in grains {
    if grain.dye != dye { continue }
    place = F64(grain.height) / F64(millimeter) * F64(rows_per_millimeter) - 0.5
    below = place.to_int_clamped(0, row_count)
    weight = F64(grain.amount) / F64(grain_size)
    for row in max(below - stain_reach + 1, 0)..min(below + stain_reach + 1, row_count) {
      rows[row] += max(reach - (F64(row) - place).abs(), 0.0) / (reach * reach)
        * F64(rows_per_millimeter) * weight
    }
  }

  rows
}
