import test_tabs { css, open_blank_tab }
import ./helpers { click_cell, inject, open_game }

with test_tabs

test "a win is remembered, even if the page is reloaded while it plays out" {
  tab = open_game()
  click_cell(tab, 12, 1)
  tab.reload()
  expect tab.texts(css(".peak.finished")) == ["1"]
  expect tab.texts(css(".story h2")) == ["A Light Touch"]
}

test "a loss isn't counted, and a win leads on to the next mountain" {
  tab = open_game(mountain: 2)
  inject(tab, 11, 0)
  expect tab.count(css(".peak.finished")) == 0
  tab.click("Take it back")
  inject(tab, 11, 6)
  tab.click("Next mountain")
  expect tab.texts(css(".peak.finished")) == ["2"]
  expect tab.texts(css(".story h2")) == ["Mind the Arrows"]
}

test "two tabs keep each other's wins" {
  (first, second) = (open_game(), open_game(mountain: 2))
  click_cell(first, 12, 1)
  inject(second, 11, 6)
  expect first.texts(css(".peak.finished")) == ["1", "2"]
}

test "a save that can't be read starts from the first mountain" {
  tab = open_blank_tab()
  tab.store(:local, "progress", "[oops")
  tab.visit("/")
  expect tab.texts(css(".story h2")) == ["First Stirrings"]
}
