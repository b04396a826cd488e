// Choosing among the twelve. wilds.tests has the wild mountains, and progress.tests what comes
// next.
import test_tabs
import ./helpers { days_left, follow_hint, open_game }

with test_tabs

test "a mountain's own button leaves its game alone, and another mountain drops it" {
  tab = open_game(mountain: 5, window: (1280, 900))
  follow_hint(tab)
  tab.click("5. Two Breaks")
  expect days_left(tab) == "1 day of swelling left"
  tab.click("4. The Wandering Spring")
  tab.click("5. Two Breaks")
  expect days_left(tab) == "2 days of swelling left"
}
