import test_tabs { css }
import ../player { game_with_cuttings }

with test_tabs

test "each cutting is painted with the band that it holds" {
  tab = game_with_cuttings()
  colors = [1, 2, 3].map(slot => {
    piece = css(".tray li:nth-child({slot}) canvas")
    box = tab.bounding_box(piece)
    tab.color_at(piece, box.width / 2.0, box.height * 0.6)
  })

  expect colors[0].r < 90 and colors[0].b > 190
  expect colors[1].g > 170 and colors[1].b < 70
  expect colors[2].r > 170 and colors[2].g < 50
}
