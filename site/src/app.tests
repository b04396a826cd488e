// README.md's example, by the mouse and by the keys.
import test_tabs { wait }
import ./helpers { aim, caption, goals, inject, lenses, open_at, open_game }

with test_tabs

test "a dome under the dip wins the first mountain, as its forecast says" {
  tab = open_game()
  expect goals(tab) == ["0/1", "0/1"] and lenses(tab) == ["Dome 9 cells"]
  aim(tab, 12, 1)
  expect caption(tab) == "Dome in column 13, 8 deep: tunnels join, 1 boulder rolls."
  inject(tab, 12, 1)
  expect goals(tab) == ["1/1", "1/1"] and lenses(tab) == ["Day 1 spent"]
  expect tab.is_visible("The marmot is home") and tab.is_visible("It took 1 day of swelling.")
}

test "on a first visit, the up arrow twice and then Enter make the same move" {
  tab = open_at("/")
  for key in ["up", "up"] { tab.press(key) }
  expect caption(tab) == "Dome in column 13, 8 deep: tunnels join, 1 boulder rolls."
  tab.press("enter")
  wait(4s)
  expect tab.is_visible("The marmot is home")
}
