import test_tabs { BrowserTab, css, role, wait }
import ./helpers { aim, caption, click_cell, lenses, no_aim, open_game, picked }

with test_tabs

test "a mountain can be played with the keyboard alone" {
  tab = open_game()
  for key in ["up", "down", "down", "left"] { tab.press(key) }
  expect caption(tab).starts_with("Dome in column 12, 9 deep:")
  for key in ["right", "up", "enter"] { tab.press(key) }
  wait(4s)
  expect tab.is_visible("The marmot is home")
  tab.press("enter")
  expect tab.texts(css(".story h2")) == ["A Light Touch"]
}

test "letters change the lens, and take a day back" {
  tab = open_game(mountain: 5)
  for key in ["l", "up", "enter"] { tab.press(key) }
  expect lenses(tab) == ["Sill 8 cells", "Day 1 spent"]
  tab.press(each("z", "r"))
  expect lenses(tab) == ["Sill 8 cells", "Dome 9 cells"]
}

test "the keys don't reach the game while the help is open" {
  tab = open_game()
  tab.click("How to play")
  expect tab.is_visible("Aim deeper")
  for key in ["h", "escape"] { tab.press(key) }
  expect not tab.is_visible("Aim deeper") and not tab.is_visible(role(:button, "Inject"))
  tab.press("h")
  expect tab.is_visible(role(:button, "Inject"))
}

test "Space makes the move that's shown, and doesn't scroll the page" {
  tab = open_game()
  tab.resize(800, 700)
  tab.press("h")
  wait(300ms)
  picture = tab.bounding_box(css("canvas"))
  tab.press("space")
  wait(1s)
  expect tab.bounding_box(css("canvas")) == picture and lenses(tab) == ["Day 1 spent"]
  wait(3s)
  expect tab.is_visible("The marmot is home")
}

fn press_times(tab: BrowserTab, key: Str, times: Int) {
  for _ in 0..times { tab.press(key) }
}

test "the arrow keys begin in the middle, and keep the aim in the rock" {
  tab = open_game(window: (1280, 900))
  press_times(tab, "down", 4)
  expect caption(tab) == "Dome in column 13, 9 deep: tunnels join, 1 boulder rolls."
  press_times(tab, "left", 20)
  expect caption(tab) == "The whole lens has to fit inside the picture."
  press_times(tab, "right", 2)
  expect caption(tab) == "Dome in column 3, 6 deep: a tunnel shears."
  press_times(tab, "up", 20)
  press_times(tab, "down", 5)
  expect caption(tab) == "Dome in column 3, 6 deep: a tunnel shears."
}

test "L goes round the lenses, and neither it nor H does anything in the night" {
  tab = open_game(mountain: 9, window: (1280, 900))
  press_times(tab, "l", 2)
  expect picked(tab) == "Dome"
  tab.press("l")
  expect picked(tab) == "Blister"
  click_cell(tab, 20, 0)
  for key in ["l", "h"] { tab.press(key) }
  aim(tab, 3, 0)
  wait(4s)
  expect picked(tab) == "Sill" and caption(tab) == "Sill in column 4, 6 deep: the ground rises."

  // The aim would go back to a mark, and a hint with no mark would show its sentence.
  tab.hover(css("h1"))
  expect caption(tab) == no_aim
}
