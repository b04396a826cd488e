// How the picture and its line fit the window.
import test_tabs { css, wait }
import ./helpers { aim, caption, open_game }

with test_tabs

test "a long forecast doesn't move the picture from under the pointer" {
  tab = open_game(mountain: 8)
  tab.resize(each(390, 900, 1280), 800)
  wait(300ms)
  canvas = tab.bounding_box(css("canvas"))
  aim(tab, 15, 0)
  expect caption(tab)
    == "Blister in column 16, 10 deep: tunnels join, a tunnel shears, veins join, "
      + "a vein shears, the spring moves, the meadow floods."
  expect tab.bounding_box(css("canvas")) == canvas and not tab.overflows_horizontally(css("html"))
}

test "on a phone that's held sideways, a finger can scroll past the picture" {
  tab = open_game()
  tab.resize(740, 360)
  tab.scroll_by(css("h1"), 0.0, tab.bounding_box(css("canvas")).y)
  wait(300ms)

  // The finger swipes up the window's left edge.
  top = tab.bounding_box(css("main")).y
  tab.finger_down(css("main"), 20.0, 300.0 - top)
  tab.finger_move(css("main"), 20.0, 100.0 - top)
  tab.finger_up()
  wait(300ms)
  expect tab.bounding_box(css("main")).y < top - 100.0
}

// A finger on the picture never scrolls, so it needs some other part of the page on the screen.
test "in any window, the whole picture and its Inject button fit on the screen together" {
  set_time_limit(120s)
  tab = open_game()
  tab.click("Hint")
  for width in 280..=1400 by 90 {
    for height in 240..=900 by 110 {
      tab.resize(width, height)
      (picture, button) = (tab.bounding_box(css("canvas")), tab.bounding_box("Inject"))
      expect button.y >= picture.y + picture.height
      expect button.y + button.height - picture.y <= F64(height)
      expect picture.x >= 0.0 and not tab.overflows_horizontally(css("html"))
      expect picture.width >= F64(width) / 2.0 or picture.height >= F64(height) / 2.0
    }
  }
}
