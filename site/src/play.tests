// Playing a day, being refused one, and taking one back.
import test_tabs { css }
import ./helpers {
  aim, caption, click_cell, days_left, goals, inject, lenses, no_aim, open_at, open_game,
}

with test_tabs

test "a wasted day can be taken back" {
  tab = open_game()
  inject(tab, 12, 7)
  expect goals(tab) == ["0/1", "1/1"] and tab.is_visible("The days have run out")
  tab.click(each("Take it back", "Undo", "Restart"))
  expect goals(tab) == ["0/1", "0/1"] and lenses(tab) == ["Dome 9 cells"]
  expect tab.is_disabled("Undo") and not tab.is_visible("The days have run out")
}

test "a refused injection says why, and costs no day" {
  tab = open_game()
  for (column, row, reason) in [
    (12, 2, "Too close! Magma can't touch a tunnel."),
    (1, 0, "The whole lens has to fit inside the picture."),
    (18, 11, "That would erupt. The whole lens needs rock above it."),
    (3, 12, no_aim),
  ] {
    inject(tab, column, row)
    expect caption(tab) == reason and lenses(tab) == ["Dome 9 cells"]
  }
}

test "granite refuses a lens, which costs no day" {
  tab = open_at("/?wild=steep-1", window: (1280, 900))
  inject(tab, 11, 0)
  expect caption(tab) == "Granite is too hard for magma to get into."
  expect days_left(tab) == "2 days of swelling left"
}

test "so does a column that would grow too tall" {
  tab = open_game(mountain: 9, window: (1280, 900))
  inject(tab, 21, 0)
  tab.click("Dome 9 cells")
  inject(tab, 21, 0)
  expect caption(tab) == "The mountain can't grow any taller there."
  expect days_left(tab) == "2 days of swelling left"
}

test "a lens that's too deep shears the tunnel" {
  tab = open_game(mountain: 2)
  expect goals(tab) == ["1/1", "0/1"]
  aim(tab, 11, 0)
  expect caption(tab) == "Blister in column 12, 8 deep: a tunnel shears, 1 boulder rolls."
  inject(tab, 11, 0)
  expect goals(tab) == ["0/1", "1/1"]
}

test "the chosen lens is the one that's spent, and a double click spends only one day" {
  tab = open_game(mountain: 5)
  expect lenses(tab) == ["Sill 8 cells", "Dome 9 cells"]
  tab.click("Dome 9 cells")
  click_cell(tab, 17, 1)
  inject(tab, 17, 1)
  expect lenses(tab) == ["Sill 8 cells", "Day 1 spent"]
  expect tab.texts(css(".days")).map(text => text.lower_ascii()) == ["1 day of swelling left"]
  inject(tab, 10, 2)
  expect tab.is_visible("It took 2 days of swelling.")
  tab.click("Undo")
  expect lenses(tab) == ["Sill 8 cells", "Day 1 spent"]
}

test "a boulder on the very top follows its arrow, even into the meadow" {
  tab = open_game(mountain: 3)
  aim(tab, 9, 6)
  expect caption(tab) == "Dome in column 10, 3 deep: 2 boulders roll, the meadow is crushed."
  inject(tab, 9, 6)
  expect tab.is_visible("A boulder hit the meadow") and tab.is_visible("Meadow ruined")
  tab.click("Take it back")
  inject(tab, 8, 6)
  expect goals(tab) == ["1/1", "2/2"] and tab.is_visible("Meadow unharmed")
}

test "a flood ends the game, although there's a day left" {
  tab = open_game(mountain: 8)
  aim(tab, 10, 3)
  expect caption(tab).ends_with("the meadow floods.")
  inject(tab, 10, 3)
  expect tab.is_visible("The meadow is flooded") and tab.is_visible("Meadow ruined")
  inject(tab, 5, 0)
  expect lenses(tab) == ["Dome 9 cells", "Day 1 spent"] and tab.is_disabled("Hint")
}
