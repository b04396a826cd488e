// This reads each mountain's whole picture back, and compares it with the game.
import test_tabs { open_blank_tab, wait }
import ../helpers { color }
import ../pixels { cells_of, expect_picture, lit, open_full_size, probe, unlit }
import ../rules/levels

with test_tabs

fn is_pink(color: (Int, Int, Int)) -> Bool { color.0 > color.2 > color.1 + 10 }

test "every mountain is drawn as it stands" {
  set_time_limit(5m)
  index = each(0..levels.all.size)
  (tab, start) = (open_full_size(index + 1), levels.all[index].start)
  expect_picture(tab, start)
  for spot in cells_of(start) {
    is_granite = start.mountain.cell(spot.column, spot.row)?.rock == :granite
    expect is_pink(probe(tab, spot, 0, -15)) == is_granite
  }

  for room in start.mountain.spots(feature => feature is :pup | :larder) {
    expect not [lit, unlit].has(probe(tab, room, 0, -5))
  }
}

test "a picture that's 300 pixels wide has its lowest rows" {
  tab = open_blank_tab()
  tab.resize(300, 600)
  tab.visit("/")
  wait(300ms)
  seen = color(tab, 4, 3)
  expect (seen.r, seen.g, seen.b) == unlit
}

// Each is a window's width and height, and how many of the screen's pixels are across one of its.
const screens = [
  (240, 320, 1.25),
  (300, 600, 1.0),
  (390, 800, 3.0),
  (740, 360, 2.0),
  (1280, 800, 1.0),
  (1920, 1200, 2.0),
]

test "on any screen, and after any other, a cell is drawn where a pointer would aim at it" {
  set_time_limit(120s)
  (tab, start) = (open_blank_tab(), levels.all[0].start)
  first = each(0..screens.size)
  tab.set_frame_rate(4)
  for turn in 0..screens.size {
    (width, height, pixel_ratio) = screens[(first + turn) % screens.size]
    tab.resize(width, height, pixel_ratio: pixel_ratio)
    if turn == 0 { tab.visit("/") }
    wait(300ms)
    for spot in start.mountain.spots(feature => feature == :tunnel) {
      seen = color(tab, spot.column, spot.row)
      expect (seen.r, seen.g, seen.b) == if start.burrow().has(spot) { lit } else { unlit }
    }
  }
}
