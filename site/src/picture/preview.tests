// These compare the preview with a day, and then the next morning's picture with the same day.
import test_tabs { BrowserTab, css, wait }
import ../helpers { aim, click_cell, open_game }
import ../pixels {
  Color, above, cells_of, color_of, columns_where, expect_picture, open_full_size, probe,
  wet_columns, white,
}
import ../rules/cell { Spot }
import ../rules/game { Game }
import ../rules/lens { Lens }
import ../rules/levels
import ../rules/solver

with test_tabs

const lens_edge = (255, 215, 106)
const trail = (255, 225, 77)
const stream = (79, 210, 255)

// True if a line of this color, which may be dashed, runs along the bottom of the cell.
fn is_underlined(tab: BrowserTab, spot: Spot, color: Color) -> Bool {
  [-6, -2, 2, 6].any(right => probe(tab, spot, right, -20) == color)
}

// Takes up the injection's lens, and points at its place.
fn take_aim(tab: BrowserTab, injection: Injection) {
  for _ in 0..3 {
    if tab.has_text(css(".lens[aria-pressed=true]"), injection.lens.title) { break }
    tab.press("l")
  }

  aim(tab, injection.at.column, injection.at.row)
  wait(300ms)
}

fn fresh_magma(game: Game) -> List<Spot> {
  cells_of(game)
    .filter(spot => game.mountain.cell(spot.column, spot.row)?.rock == :magma(game.days_gone))
}

// A later boulder's trail may cross the ring.
fn is_ringed(tab: BrowserTab, spot: Spot) -> Bool {
  [(16, 0), (-17, 0), (0, 17), (0, -16)].count(
    ((right, up)) => probe(tab, spot, right, up) == trail
  ) >= 3
}

// True if the dashes run through the middle of the way from one cell to the other.
fn has_trail(tab: BrowserTab, from: Spot, to: Spot) -> Bool {
  (across, up) = (to.column - from.column, to.row - from.row)
  for pixels in 14..=26 {
    if probe(tab, from, pixels * across, pixels * up) == trail { return true }
  }

  false
}

fn expect_boulders_foretold(tab: BrowserTab, before: Game, day: Day) {
  for column, pile in day.game.piles {
    for level in 0..=pile.size {
      spot = Spot { column, row: above(day.game, column).row + level }
      is_new = pile.get(level) is some(boulder) and not before.piles[column].has(boulder)
      expect is_ringed(tab, spot) == is_new
    }
  }

  for roll in day.rolls {
    for step in 1..roll.path.size { expect has_trail(tab, roll.path[step - 1], roll.path[step]) }
  }
}

fn expect_ground_foretold(tab: BrowserTab, before: Game, after: Game) {
  expect cells_of(after).filter(spot => probe(tab, spot, -18, 0) == lens_edge) == fresh_magma(after)
  expect columns_where(column => is_underlined(tab, above(after, column), stream))
    == wet_columns(after)

  // The stream's line covers the skyline's.
  for column in columns_where(column => above(after, column) != above(before, column)) {
    expect wet_columns(after).has(column) or is_underlined(tab, above(after, column), white)
  }
}

fn glare(tab: BrowserTab, spot: Spot) -> Int {
  (red, green, blue) = probe(tab, spot, 13, 0)
  min(red, min(green, blue))
}

// Plays one day on the page, and returns the game that it leaves.
fn preview_and_play(tab: BrowserTab, before: Game, injection: Injection) -> Game {
  day = before.play(injection)
  (after, magma) = (day.game, fresh_magma(day.game))
  cells = cells_of(after)
  plain = cells.map(spot => glare(tab, spot))
  summit = Spot { ..injection.at, row: above(after, injection.at.column).row - 1 }
  sky_blue = probe(tab, summit, 5, 10).2
  take_aim(tab, injection)
  expect probe(tab, summit, 5, 10).2 < sky_blue - 20
  expect_ground_foretold(tab, before, after)
  expect_boulders_foretold(tab, before, day)

  // A tunnel has a white ghost wherever it will lie over the new magma.
  for index, spot in cells {
    is_lifted = magma.any(under => under.column == spot.column and under.row < spot.row)
    is_tunnel = after.mountain.feature(spot.column, spot.row).is_tunnel
    seen = glare(tab, spot)
    expect (seen >= 178 and seen > plain[index] + 10) == (is_lifted and is_tunnel)
  }

  click_cell(tab, injection.at.column, injection.at.row)
  tab.hover(css("h1"))

  // That's long enough for a marmot who has won to be out of her tunnels.
  tab.set_frame_rate(1)
  wait(12s)
  tab.set_frame_rate(4)
  expect_picture(tab, after)
  for spot in magma { expect probe(tab, spot, 7, 17).0 > 250 }
  after
}

test "the preview shows what the day then does, all the way to a win" {
  set_time_limit(5m)
  mountain = each(3, 8, 10, 12)
  (tab, level) = (open_full_size(mountain), levels.all[mountain - 1])
  var game = preview_and_play(tab, level.start, level.opening)
  for injection in solver.solve(game) else [] { game = preview_and_play(tab, game, injection) }
  expect tab.is_visible("The marmot is home")
}

test "the preview shows a crushed or flooded meadow just as truly" {
  set_time_limit(5m)
  (mountain, lens, column, row, result) = each(
    (3, Lens.dome, 9, 0, "A boulder hit the meadow"),
    (8, Lens.blister, 15, 0, "The meadow is flooded"),
  )
  tab = open_full_size(mountain)
  injection = Injection { lens, at: Spot { column, row } }
  _ = preview_and_play(tab, levels.all[mountain - 1].start, injection)
  expect tab.is_visible(result)
}

test "a refused place is crossed out, and has no preview" {
  tab = open_full_size(1)
  spot = Spot { column: 12, row: 2 }
  aim(tab, 12, 2)
  wait(300ms)
  expect probe(tab, spot, 0, 0) == (255, 122, 107) and probe(tab, spot, -18, 0) != lens_edge
}

test "aiming outlines the lens, the lifted tunnel and the boulder's end, until the mouse leaves" {
  tab = open_game()
  cells = [(12, 0), (12, 1), (14, 1), (15, 1), (14, 2), (12, 5), (12, 6), (15, 8)]
  plain = cells.map(((column, row)) => color_of(tab, column, row))
  aim(tab, 12, 1)
  wait(300ms)
  is_marked = List.filled_by(cells.size, i => color_of(tab, cells[i].0, cells[i].1) != plain[i])
  expect is_marked == [false, true, true, false, false, true, false, true]

  tab.hover(css("h1"))
  wait(300ms)
  expect cells.map(((column, row)) => color_of(tab, column, row)) == plain
}
