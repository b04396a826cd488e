import test_tabs { css, role, wait }
import ./helpers { caption, lenses, open_game }

with test_tabs

test "a mountain can be played with the keyboard alone" {
  tab = open_game()
  for key in ["up", "down", "down", "left"] { tab.press(key) }
  expect caption(tab).starts_with("Dome in column 12, 9 deep:")
  for key in ["right", "up", "enter"] { tab.press(key) }
  wait(4s)
  expect tab.is_visible("The marmot is home")
  tab.press("enter")
  expect tab.texts(css(".story h2")) == ["A Light Touch"]
}

test "letters change the lens, and take a day back" {
  tab = open_game(mountain: 5)
  for key in ["l", "up", "enter"] { tab.press(key) }
  expect lenses(tab) == ["Sill 8 cells", "Day 1 spent"]
  tab.press(each("z", "r"))
  expect lenses(tab) == ["Sill 8 cells", "Dome 9 cells"]
}

test "the keys don't reach the game while the help is open" {
  tab = open_game()
  tab.click("How to play")
  expect tab.is_visible("Aim deeper")
  for key in ["h", "escape"] { tab.press(key) }
  expect not tab.is_visible("Aim deeper") and not tab.is_visible(role(:button, "Inject"))
  tab.press("h")
  expect tab.is_visible(role(:button, "Inject"))
}
