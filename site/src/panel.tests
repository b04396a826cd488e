import test_tabs { BrowserTab, css }
import ./helpers { goals, inject, open_game }

with test_tabs

test "each lens's button has its shape, and the chosen one is pressed" {
  tab = open_game(mountain: 9)
  cells = [1, 2, 3].map(position => tab.count(css(".lens:nth-child({position}) rect")))
  expect cells == [4, 8, 9]
  expect tab.texts(css(".lens[aria-pressed=true]")) == ["Blister 4 cells"]
  tab.click("Dome 9 cells")
  expect tab.texts(css(".lens[aria-pressed=true]")) == ["Dome 9 cells"]
}

fn ticked(tab: BrowserTab) -> List<Text> { tab.texts(css(".goals .met b")) }

test "a goal is ticked only once all of it is met" {
  tab = open_game(mountain: 6)
  expect goals(tab) == ["0/2", "0/1"] and ticked(tab).is_empty()
  inject(tab, 10, 2)
  expect goals(tab) == ["1/2", "1/1"] and ticked(tab) == ["1/1"]
}
