// These read the drawing back from the canvas, and compare it with the levels' sketches.
import test_tabs { BrowserTab, css, wait }
import ./helpers { aim, caption, goals, inject, open_game }
import ./pixels { color_of, is_molten, lit, unlit, white }

with test_tabs

fn is_sky(tab: BrowserTab, column: Int, row: Int) -> Bool {
  (red, _, blue) = color_of(tab, column, row)
  blue > 180 and blue >= red
}

test "each column is drawn to its height" {
  tab = open_game()
  for (column, height) in [(5, 6), (6, 7), (11, 9), (18, 12), (20, 11)] {
    expect is_sky(tab, column, height) and not is_sky(tab, column, height - 1)
  }
}

// Reads a row of cells, with o for a lit tunnel and a dot for a dark one.
fn tunnels_in(tab: BrowserTab, row: Int) -> Text {
  List
    .filled_by(24, column => {
      seen = color_of(tab, column, row)
      if seen == lit { "o" } else if seen == unlit { "." } else { "#" }
    })
    .join("")
}

test "tunnels are lit as far as the marmot can walk" {
  tab = open_game()
  expect tunnels_in(tab, 5) == "##.#####..#####ooo######"
  expect tunnels_in(tab, 4) == "##.###...#.###.##ooo####"
}

// A boulder's middle is on the shaft of its white arrow.
fn is_boulder(tab: BrowserTab, column: Int, row: Int) -> Bool {
  color_of(tab, column, row) == white
}

test "a boulder stands on its column" {
  tab = open_game()
  expect is_boulder(tab, 13, 9) and not is_boulder(tab, 15, 8)
}

test "after a day, the picture has the lens, the joined tunnel and the boulder in its hollow" {
  tab = open_game()
  inject(tab, 12, 0)
  wait(2s)
  thickness = [9, 10, 11, 12, 13, 14, 15].map(
    column => [0, 1, 2, 3].count(row => is_molten(tab, column, row))
  )
  expect thickness == [0, 1, 2, 3, 2, 1, 0]

  // The den in column 20 is empty, since the marmot has gone out.
  expect tunnels_in(tab, 5) == "##o#####oooooooooo######"
  expect tunnels_in(tab, 4) == "##o###ooo########oooo###"
  expect tunnels_in(tab, 3) == "##ooooo#################"
  expect is_boulder(tab, 15, 8) and not is_boulder(tab, 13, 11)
  expect is_sky(tab, 12, 12) and not is_sky(tab, 12, 11)
}

test "aiming outlines the lens, the lifted tunnel and the boulder's end, until the mouse leaves" {
  tab = open_game()
  cells = [(12, 0), (12, 1), (14, 1), (15, 1), (14, 2), (12, 5), (12, 6), (15, 8)]
  plain = cells.map(((column, row)) => color_of(tab, column, row))
  aim(tab, 12, 1)
  wait(300ms)
  is_marked = List.filled_by(cells.size, i => color_of(tab, cells[i].0, cells[i].1) != plain[i])
  expect is_marked == [false, true, true, false, false, true, false, true]

  tab.hover(css("h1"))
  wait(300ms)
  expect cells.map(((column, row)) => color_of(tab, column, row)) == plain
}

fn is_water(tab: BrowserTab, column: Int, row: Int) -> Bool { color_of(tab, column, row).2 > 240 }

test "raising the ground over the spring moves it to the gentians' side" {
  tab = open_game(mountain: 4)
  expect is_water(tab, 8, 6) and not is_water(tab, 16, 6) and goals(tab) == ["1/1", "0/2"]
  aim(tab, 8, 6)
  expect caption(tab) == "Blister in column 9, 1 deep: the spring moves, gentians get water."
  inject(tab, 8, 6)
  expect is_water(tab, 16, 6) and not is_water(tab, 8, 6) and goals(tab) == ["1/1", "2/2"]
}

test "a spring with two equal places keeps to the left one, as the help says" {
  tab = open_game(mountain: 4)
  inject(tab, 9, 6)
  expect is_water(tab, 8, 7) and not is_water(tab, 16, 7) and goals(tab) == ["1/1", "0/2"]
  tab.click("How to play")
  expect tab.has_text(css(".rules"), "fewest columns from the source, and then the one on the left")
}

test "a long forecast doesn't move the picture from under the pointer" {
  tab = open_game(mountain: 8)
  tab.resize(each(390, 900, 1280), 800)
  wait(300ms)
  canvas = tab.bounding_box(css("canvas"))
  aim(tab, 15, 0)
  expect caption(tab)
    == "Blister in column 16, 10 deep: tunnels join, a tunnel shears, veins join, "
      + "a vein shears, the spring moves, the meadow floods."
  expect tab.bounding_box(css("canvas")) == canvas and not tab.overflows_horizontally(css("html"))
}

test "on a phone that's held sideways, a finger can scroll past the picture" {
  tab = open_game()
  tab.resize(740, 360)
  tab.scroll_by(css("h1"), 0.0, tab.bounding_box(css("canvas")).y)
  wait(300ms)

  // The finger swipes up the window's left edge.
  top = tab.bounding_box(css("main")).y
  tab.finger_down(css("main"), 20.0, 300.0 - top)
  tab.finger_move(css("main"), 20.0, 100.0 - top)
  tab.finger_up()
  wait(300ms)
  expect tab.bounding_box(css("main")).y < top - 100.0
}

// A finger on the picture never scrolls, so it needs some other part of the page on the screen.
test "in any window, the whole picture and its Inject button fit on the screen together" {
  set_time_limit(120s)
  tab = open_game()
  tab.click("Hint")
  for width in 280..=1400 by 90 {
    for height in 240..=900 by 110 {
      tab.resize(width, height)
      (picture, button) = (tab.bounding_box(css("canvas")), tab.bounding_box("Inject"))
      expect button.y >= picture.y + picture.height
      expect button.y + button.height - picture.y <= F64(height)
      expect picture.x >= 0.0 and not tab.overflows_horizontally(css("html"))
      expect picture.width >= F64(width) / 2.0 or picture.height >= F64(height) / 2.0
    }
  }
}
