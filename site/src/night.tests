import test_tabs { css, wait }
import ./helpers { click_cell, goals, inject, lenses, open_game }

with test_tabs

test "the result waits for the boulder, and never comes if the day is undone first" {
  tab = open_game()
  click_cell(tab, 12, 1)
  wait(1500ms)
  expect goals(tab) == ["0/1", "0/1"] and not tab.is_visible("The marmot is home")
  tab.click("Undo")
  wait(4s)
  expect lenses(tab) == ["Dome 9 cells"] and not tab.is_visible("The marmot is home")
  inject(tab, 12, 1)
  expect tab.is_visible("The marmot is home")
}

test "leaving a mountain in the middle of its night brings nothing along" {
  tab = open_game()
  click_cell(tab, 12, 7)
  tab.click("5. Two Breaks")
  expect goals(tab) == ["0/1"]
  wait(4s)
  expect lenses(tab) == ["Sill 8 cells", "Dome 9 cells"] and tab.is_disabled("Undo")
  expect tab.count(css(".result")) == 0
}
