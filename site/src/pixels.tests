// Reads things back from the canvas, for the tests that compare the picture with the game.
import test_tabs { BrowserTab, TestColor, css, wait }
import ./helpers { open_game }
import ./rules/boulders { Side }
import ./rules/cell { Spot }

// At this size a cell is 40 pixels, so that thin lines fall on whole pixels.
pub fn open_full_size(mountain: Int) -> BrowserTab {
  tab = open_game(mountain: mountain)
  tab.resize(1400, 834)
  wait(300ms)
  expect tab.bounding_box(css("canvas")).width == 960.0
  tab
}

// The color that's some pixels to the right of a cell's middle, and some above it.
pub fn probe(tab: BrowserTab, spot: Spot, right: Int, up: Int) -> (Int, Int, Int) {
  (x, y) = (40 * spot.column + 20 + right, 630 - 40 * spot.row - up)
  seen = tab.color_at(css("canvas"), F64(x), F64(y))
  (seen.r, seen.g, seen.b)
}

pub const white = (255, 255, 255)

// Returns none if there's no boulder. An arrow has a shaft, and a barb on each side of its point.
pub fn arrow_at(tab: BrowserTab, spot: Spot) -> Side? {
  if probe(tab, spot, 0, 0) != white { return none }
  barbs = [-4, 3].map(right => [-5, 6].count(up => probe(tab, spot, right, up) == white))
  if barbs == [2, 0] { :left } else if barbs == [0, 2] { :right } else { none }
}
