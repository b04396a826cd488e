import test_tabs { BrowserTab, css }
import ../helpers { aim, caption, goals, inject, open_game }
import ../pixels { color_of }

with test_tabs

fn is_water(tab: BrowserTab, column: Int, row: Int) -> Bool { color_of(tab, column, row).2 > 240 }

test "raising the ground over the spring moves it to the gentians' side" {
  tab = open_game(mountain: 4)
  expect is_water(tab, 8, 6) and not is_water(tab, 16, 6) and goals(tab) == ["1/1", "0/2"]
  aim(tab, 8, 6)
  expect caption(tab) == "Blister in column 9, 1 deep: the spring moves, gentians get water."
  inject(tab, 8, 6)
  expect is_water(tab, 16, 6) and not is_water(tab, 8, 6) and goals(tab) == ["1/1", "2/2"]
}

test "a spring with two equal places keeps to the left one, as the help says" {
  tab = open_game(mountain: 4)
  inject(tab, 9, 6)
  expect is_water(tab, 8, 7) and not is_water(tab, 16, 7) and goals(tab) == ["1/1", "0/2"]
  tab.click("How to play")
  expect tab.has_text(css(".rules"), "fewest columns from the source, and then the one on the left")
}
