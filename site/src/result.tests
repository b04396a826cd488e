// The card has a place of its own, and comes into view. test/large_text.mjs tries it with large
// text.
import test_tabs { BrowserTab, css, wait }
import ./helpers { click_cell, follow_hints, inject, is_on_screen, open_at }
import ./rules/levels
import ./rules/wild/grades { Grade }

with test_tabs

fn expect_card(tab: BrowserTab, button: Str, height: Int) {
  card = tab.bounding_box(css(".result"))
  for other in ["canvas", ".story h2"] { expect not card.overlaps(tab.bounding_box(css(other))) }
  expect is_on_screen(tab.bounding_box(button), height) and tab.is_focused(button)
}

test "the winning card leaves the summit and the name in sight" {
  (width, height) = each((844, 390), (1366, 650))
  tab = open_at("/?wild=sheer-3")
  tab.resize(width, height)
  follow_hints(tab)
  expect_card(tab, "Next mountain", height)
}

test "so does the losing card" {
  (width, height) = each((844, 390), (1366, 650))
  tab = open_at("/?wild=steep-1")
  tab.resize(width, height)
  for _ in 0..2 { inject(tab, 2, 0) }
  expect tab.is_visible("The days have run out")
  expect_card(tab, "Take it back", height)
}

// Begins the last night before each kind of card, and also returns its button's label, if it has
// one.
fn begin_each_last_night(window: (Int, Int)) -> (BrowserTab, Text?) {
  twelve = levels.all.map(level => level.name)
  gentle = Grade.gentle.mountains().map(wild => wild.name())
  (finished, address, is_won, button) = each<(List<Text>, Text, Bool, Text?)>(
    ([], "/", true, "Next mountain"),
    ([], "/", false, "Take it back"),
    (twelve[1..], "/", true, "Play Gentle 1"),
    (gentle[1..], "/?wild=gentle-1", true, none),
  )
  tab = open_at(address, window: window, finished: finished)
  if is_won {
    for key in ["h", "enter"] { tab.press(key) }
  } else {
    click_cell(tab, 12, 7)
  }

  (tab, button)
}

test "every card comes into view under the picture, and covers nothing, in any window" {
  set_time_limit(120s)
  (width, height) = each((280, 240), (390, 800), (667, 375), (844, 390), (1366, 650))
  (tab, button) = begin_each_last_night((width, height))

  // The player has gone to one end of the page in the night.
  tab.scroll_by(css("main"), 0.0, each(-2000.0, 2000.0))
  wait(6s)
  card = tab.bounding_box(css(".result"))
  others = css("main :is(canvas, h1, h2, h3, p, li, input, button):not(.result *)")
  expect not tab.bounding_boxes(others).any(other => other.overlaps(card))
  expect not tab.overflows_horizontally(css(".result")) and is_on_screen(card, height)
  if button is some(label) { expect tab.is_focused(label) }
}
