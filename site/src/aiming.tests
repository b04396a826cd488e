// The mouse, the keys and Hint share one aim. These check who has it, and what a click then does.
import test_tabs { BrowserTab, css, wait }
import ./helpers { aim, caption, days_left, open_at, open_game, pixel }

with test_tabs

fn open_steep_1() -> BrowserTab {
  tab = open_at("/?wild=steep-1")
  tab.resize(1280, 900)
  tab
}

// Clicks wherever the mouse is, and waits for the night to pass.
fn click(tab: BrowserTab) {
  tab.pointer_down()
  tab.pointer_up()
  wait(4s)
}

// A twitch leaves the mouse in the same cell.
fn twitch(tab: BrowserTab, column: Int, row: Int) {
  (x, y) = pixel(tab, column, row)
  tab.point_at(css("canvas"), x + 2.0, y)
}

fn is_molten(tab: BrowserTab, column: Int, row: Int) -> Bool {
  seen = helpers.color(tab, column, row)
  seen.r > 250 and seen.b < 140
}

// A blister is two cells thick only in its middle column.
fn has_blister(tab: BrowserTab, column: Int, row: Int) -> Bool {
  is_molten(tab, column, row) and is_molten(tab, column, row + 1)
}

test "after H, a twitch changes nothing, and a click takes the hint" {
  tab = open_steep_1()
  aim(tab, 2, 0)
  tab.press("h")
  expect caption(tab).starts_with("Blister in column 17, 7 deep")
  if each(false, true) { twitch(tab, 2, 0) }
  expect caption(tab).starts_with("Blister in column 17, 7 deep")
  click(tab)
  expect days_left(tab) == "1 day of swelling left"
  tab.click("Hint")
  expect caption(tab).starts_with("Sill in column 9, 7 deep")
}

test "after H, the mouse takes the aim back in another cell" {
  tab = open_steep_1()
  aim(tab, 2, 0)
  tab.press("h")
  aim(tab, 3, 0)
  expect caption(tab) == "Blister in column 4, 5 deep: the ground rises."
  click(tab)
  expect has_blister(tab, 3, 0)
}

test "after the arrow keys, a click injects where they aimed" {
  tab = open_steep_1()
  aim(tab, 2, 0)
  for key in ["right", "right"] { tab.press(key) }
  expect caption(tab) == "Blister in column 5, 7 deep: the ground rises."
  click(tab)
  expect has_blister(tab, 4, 0)
}

test "the preview follows a resting mouse when the page scrolls" {
  tab = open_game(mountain: 3)
  tab.resize(800, 700)
  aim(tab, 8, 7)
  expect caption(tab) == "Dome in column 9, 2 deep: 2 boulders roll."
  tab.scroll_by(css("canvas"), 0.0, 120.0)
  wait(300ms)
  expect caption(tab) == "Too close! Magma can't touch a tunnel."
  click(tab)
  expect days_left(tab) == "1 day of swelling left"
}
