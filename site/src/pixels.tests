// Reads things back from the canvas, for the tests that compare the picture with the game.
import test_tabs { BrowserTab, css, wait }
import ./grid
import ./helpers { open_at, open_game }
import ./rules/boulders { Side }
import ./rules/cell { Spot }
import ./rules/game { Game }
import ./rules/spring
import ./rules/wild/grades { Wild }

// Red, green and blue, from 0 to 255.
pub type Color = (Int, Int, Int)

pub const white = (255, 255, 255)
pub const lit = (255, 233, 184)
pub const unlit = (26, 17, 20)
pub const flag_red = (226, 59, 59)
const full = (47, 168, 245)
const dry = (111, 130, 150)

pub fn open_full_size(mountain: Int) -> BrowserTab { at_full_size(open_game(mountain: mountain)) }

pub fn open_wild_full_size(wild: Wild) -> BrowserTab {
  at_full_size(open_at("/?wild={wild.slug()}"))
}

// At this width a cell is 40 pixels, so that thin lines fall on whole pixels.
const full_width = 960.0

fn at_full_size(take tab: BrowserTab) -> BrowserTab {
  tab.resize(1400, 834)
  wait(300ms)
  expect tab.bounding_box(css("canvas")).width == full_width
  tab
}

fn color_at(tab: BrowserTab, x: F64, y: F64) -> Color {
  seen = tab.color_at(css("canvas"), x, y)
  (seen.r, seen.g, seen.b)
}

// The color at a cell's middle, in a picture of any size.
pub fn color_of(tab: BrowserTab, column: Int, row: Int) -> Color {
  (x, y) = grid.pixel(tab, column, row)
  color_at(tab, x, y)
}

// The color that's some pixels to the right of a cell's middle, and some above it, at full size.
pub fn probe(tab: BrowserTab, spot: Spot, right: Int, up: Int) -> Color {
  (x, y) = grid.middle_of(spot.column, spot.row, full_width)
  color_at(tab, x + F64(right), y - F64(up))
}

pub fn is_molten(tab: BrowserTab, column: Int, row: Int) -> Bool {
  (red, _, blue) = color_of(tab, column, row)
  red > 250 and blue < 140
}

// Returns none if there's no boulder. An arrow has a shaft, and a barb on each side of its point.
pub fn arrow_at(tab: BrowserTab, spot: Spot) -> Side? {
  if probe(tab, spot, 0, 0) != white { return none }
  barbs = [-4, 3].map(right => [-5, 6].count(up => probe(tab, spot, right, up) == white))
  if barbs == [2, 0] { :left } else if barbs == [0, 2] { :right } else { none }
}

// Every cell of the rock, from left to right.
pub fn cells_of(game: Game) -> List<Spot> { game.mountain.spots(_ => true) }

// The first cell of sky over a column.
pub fn above(game: Game, column: Int) -> Spot {
  Spot { column, row: game.mountain.columns[column].size }
}

pub fn columns_where(is_wanted: fn(Int) -> Bool) -> List<Int> {
  List.filled_by(24, column => column).filter(is_wanted)
}

pub fn wet_columns(game: Game) -> List<Int> {
  water = spring.find(game.mountain) else return []
  columns_where(column => water.wets(column))
}

fn expect_tunnels(tab: BrowserTab, game: Game) {
  (burrow, tunnels) = (game.burrow(), game.mountain.spots(feature => feature.is_tunnel))
  for spot in cells_of(game) {
    seen = probe(tab, spot, 13, 0)
    expect (seen == lit, seen == unlit)
      == (burrow.has(spot), tunnels.has(spot) and not burrow.has(spot))
  }

  // There's a way through each edge that two cells share, and none through any other. A corner is
  // open only in the middle of four.
  for spot in tunnels {
    for (right, up) in [(1, 0), (0, 1), (1, 1), (1, -1)] {
      next = Spot { column: spot.column + right, row: spot.row + up }
      if next.row >= game.mountain.columns[next.column].size { continue }
      is_through = [lit, unlit].has(probe(tab, spot, 20 * right, 20 * up))
      around = [next, Spot { ..spot, column: next.column }, Spot { ..spot, row: next.row }]
      expect is_through == around.all(other => tunnels.has(other))
    }
  }
}

fn expect_water(tab: BrowserTab, game: Game) {
  vein = spring.find(game.mountain)?.vein else []
  for spot in game.mountain.spots(feature => feature == :vein) {
    expect probe(tab, spot, 7, 0) == if vein.has(spot) { full } else { dry }
  }

  wet = wet_columns(game)
  for column in columns_where(column => not has_door(game, column)) {
    expect (probe(tab, above(game, column), -5, -23) == full) == wet.has(column)
  }
}

// The door's arch hides the ground.
fn has_door(game: Game, column: Int) -> Bool {
  column >= 0 and game.mountain.feature(column, above(game, column).row - 1) == :door
}

fn is_flagged(tab: BrowserTab, game: Game, column: Int) -> Bool {
  probe(tab, above(game, column), 8, 38 + 40 * max(game.piles[column].size - 1, 0)) == flag_red
}

// True if the color shows anywhere across the cell, at that height above its middle.
fn shows(tab: BrowserTab, spot: Spot, up: Int, color: Color) -> Bool {
  for right in -16..=16 {
    if probe(tab, spot, right, up) == color { return true }
  }

  false
}

fn expect_surface(tab: BrowserTab, game: Game) {
  for column, ground in game.ground {
    spot = above(game, column)
    expect is_flagged(tab, game, column) == (ground == :hollow)
    for level in 0..=game.piles[column].size {
      expect arrow_at(tab, Spot { column, row: spot.row + level })
        == game.piles[column].get(level)?.arrow
    }

    if ground == :flowers {
      expect shows(tab, spot, 4, (61, 59, 224)) == wet_columns(game).has(column)
    }

    // After a win, the marmot sits in the grass to the right of her door.
    has_marmot = game.outcome() == :won and has_door(game, column - 1)
    is_hidden = has_door(game, column) or has_marmot or game.piles[column].size > 0
    if ground == :meadow and not is_hidden { expect shows(tab, spot, -12, (124, 201, 78)) }
  }
}

// Compares the tunnels, the water and all that stands on the ground with the game.
pub fn expect_picture(tab: BrowserTab, game: Game) {
  expect_tunnels(tab, game)
  expect_water(tab, game)
  expect_surface(tab, game)
}
