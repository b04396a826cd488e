// These read the picture back, and compare it with the game or with the first mountain's sketch.
import test_tabs { BrowserTab, open_blank_tab, wait }
import ../helpers { inject, open_at, open_game }
import ../pixels {
  Color, cells_of, color_of, expect_picture, is_molten, lit, open_full_size, open_wild_full_size,
  probe, unlit, white,
}
import ../rules/cell { Spot }
import ../rules/levels
import ../rules/wild/grades { Wild }
import ../rules/wild/maker

with test_tabs

fn is_pink(color: Color) -> Bool { color.0 > color.2 > color.1 + 10 }

test "every mountain is drawn as it stands" {
  set_time_limit(5m)
  index = each(0..levels.all.size)
  (tab, start) = (open_full_size(index + 1), levels.all[index].start)
  expect_picture(tab, start)
  for spot in cells_of(start) {
    is_granite = start.mountain.cell(spot.column, spot.row)?.rock == :granite
    expect is_pink(probe(tab, spot, 0, -15)) == is_granite
  }

  for room in start.mountain.spots(feature => feature is :pup | :larder) {
    expect not [lit, unlit].has(probe(tab, room, 0, -5))
  }
}

// Compares all that's between the middles of four cells, from the one at the lower left.
fn expect_chamber(tab: BrowserTab, corner: Spot, shade: Color) {
  for right in 0..=40 by 4 {
    for up in 0..=40 by 4 { expect probe(tab, corner, right, up) == shade }
  }
}

test "four tunnel cells in a square are one dark chamber, and a cell's corners stay apart" {
  set_time_limit(120s)
  wild = Wild { grade: :gentle, number: 2 }
  (tab, level) = (open_wild_full_size(wild), maker.level(wild))
  expect_chamber(tab, Spot { column: 15, row: 3 }, unlit)
  lone = Spot { column: 11, row: 3 }
  expect probe(tab, lone, 0, 0) == unlit
  for (right, up) in [(-20, -20), (-20, 20), (20, -20), (20, 20)] {
    expect not [lit, unlit].has(probe(tab, lone, right, up))
  }

  expect_picture(tab, level.start)
}

test "a chamber that the marmot can walk to is lit all through" {
  set_time_limit(120s)
  wild = Wild { grade: :gentle, number: 77 }
  tab = open_wild_full_size(wild)
  expect_chamber(tab, Spot { column: 18, row: 3 }, lit)
  expect_picture(tab, maker.level(wild).start)
}

test "a picture that's 300 pixels wide has its lowest rows" {
  tab = open_at("/", window: (300, 600))
  expect color_of(tab, 4, 3) == unlit
}

// Each is a window's width and height, and how many of the screen's pixels are across one of its.
const screens = [
  (240, 320, 1.25),
  (300, 600, 1.0),
  (390, 800, 3.0),
  (740, 360, 2.0),
  (1280, 800, 1.0),
  (1920, 1200, 2.0),
]

test "on any screen, and after any other, a cell is drawn where a pointer would aim at it" {
  set_time_limit(120s)
  (tab, start) = (open_blank_tab(), levels.all[0].start)
  first = each(0..screens.size)
  tab.set_frame_rate(4)
  for turn in 0..screens.size {
    (width, height, pixel_ratio) = screens[(first + turn) % screens.size]
    tab.resize(width, height, pixel_ratio: pixel_ratio)
    if turn == 0 { tab.visit("/") }
    wait(300ms)
    for spot in start.mountain.spots(feature => feature == :tunnel) {
      seen = color_of(tab, spot.column, spot.row)
      expect seen == if start.burrow().has(spot) { lit } else { unlit }
    }
  }
}

fn is_sky(tab: BrowserTab, column: Int, row: Int) -> Bool {
  (red, _, blue) = color_of(tab, column, row)
  blue > 180 and blue >= red
}

test "each column is drawn to its height" {
  tab = open_game()
  for (column, height) in [(5, 6), (6, 7), (11, 9), (18, 12), (20, 11)] {
    expect is_sky(tab, column, height) and not is_sky(tab, column, height - 1)
  }
}

// Reads a row of cells, with o for a lit tunnel and a dot for a dark one.
fn tunnels_in(tab: BrowserTab, row: Int) -> Text {
  List
    .filled_by(24, column => {
      seen = color_of(tab, column, row)
      if seen == lit { "o" } else if seen == unlit { "." } else { "#" }
    })
    .join("")
}

test "tunnels are lit as far as the marmot can walk" {
  tab = open_game()
  expect tunnels_in(tab, 5) == "##.#####..#####ooo######"
  expect tunnels_in(tab, 4) == "##.###...#.###.##ooo####"
}

// A boulder's middle is on the shaft of its white arrow.
fn is_boulder(tab: BrowserTab, column: Int, row: Int) -> Bool {
  color_of(tab, column, row) == white
}

test "a boulder stands on its column" {
  tab = open_game()
  expect is_boulder(tab, 13, 9) and not is_boulder(tab, 15, 8)
}

test "after a day, the picture has the lens, the joined tunnel and the boulder in its hollow" {
  tab = open_game()
  inject(tab, 12, 0)
  wait(2s)
  thickness = [9, 10, 11, 12, 13, 14, 15].map(
    column => [0, 1, 2, 3].count(row => is_molten(tab, column, row))
  )
  expect thickness == [0, 1, 2, 3, 2, 1, 0]

  // The den in column 20 is empty, since the marmot has gone out.
  expect tunnels_in(tab, 5) == "##o#####oooooooooo######"
  expect tunnels_in(tab, 4) == "##o###ooo########oooo###"
  expect tunnels_in(tab, 3) == "##ooooo#################"
  expect is_boulder(tab, 15, 8) and not is_boulder(tab, 13, 11)
  expect is_sky(tab, 12, 12) and not is_sky(tab, 12, 11)
}
