// The card has a place of its own, and comes into view. test/large_text.mjs tries it with large
// text.
import test_tabs { BrowserTab, css, wait }
import ./helpers { follow_hints, inject, is_on_screen, open_at }

with test_tabs

fn expect_card(tab: BrowserTab, button: Str, height: Int) {
  card = tab.bounding_box(css(".result"))
  for other in ["canvas", ".story h2"] { expect not card.overlaps(tab.bounding_box(css(other))) }
  expect is_on_screen(tab.bounding_box(button), height) and tab.is_focused(button)
}

test "the winning card leaves the summit and the name in sight" {
  (width, height) = each((844, 390), (1366, 650))
  tab = open_at("/?wild=sheer-3")
  tab.resize(width, height)
  follow_hints(tab)
  expect_card(tab, "Next mountain", height)
}

test "so does the losing card" {
  (width, height) = each((844, 390), (1366, 650))
  tab = open_at("/?wild=steep-1")
  tab.resize(width, height)
  for _ in 0..2 { inject(tab, 2, 0) }
  expect tab.is_visible("The days have run out")
  expect_card(tab, "Take it back", height)
}
