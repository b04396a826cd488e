import test_tabs { css, wait }
import ./helpers { caption, follow_hints, open_game }

with test_tabs

test "the hints lead through every mountain, from the first to the last" {
  set_time_limit(120s)
  tab = open_game()
  tab.set_frame_rate(1)
  for number in 1..=12 {
    follow_hints(tab)
    expect tab.is_visible("The marmot is home") and tab.count(css(".peak.finished")) == number
    if number < 12 { tab.click("Next mountain") }
  }

  expect tab.is_visible("You've finished all twelve!") and tab.is_visible("Play Gentle 1")
}

test "a hint says so when the game can no longer be won" {
  tab = open_game(mountain: 5)
  helpers.inject(tab, 3, 0)
  tab.click("Hint")
  expect caption(tab) == "This mountain can't be finished from here. Undo a day."
  tab.click("Undo")
  expect caption(tab) == "Pick a spot in the rock, and inject magma there."
}

test "a hint goes on from the player's own first day" {
  tab = open_game(mountain: 5)
  tab.click("Dome 9 cells")
  helpers.inject(tab, 17, 0)
  tab.click("Hint")
  expect caption(tab) == "Sill in column 11, 8 deep: tunnels join."
}

test "a mouse can cross the picture on its way from Hint to Inject" {
  tab = open_game()
  tab.click("Hint")
  helpers.aim(tab, 22, 1)
  tab.hover(css(".caption p"))
  tab.click("Inject")
  wait(4s)
  expect tab.is_visible("The marmot is home")
}

test "a mouse that only crosses the picture leaves it as it was, with any hint or none" {
  tab = open_game(mountain: 5)
  if each(none, some(3), some(10), some(17)) is some(column) { helpers.inject(tab, column, 0) }
  tab.hover(css("h1"))
  if each(false, true) { tab.click("Hint") }
  before = tab.texts(css(".caption"))

  // These are a place that's allowed, one that's refused, the sky and the magma chamber.
  for (column, row) in [(20, 0), (0, 0), (2, 14), (12, -1)] {
    helpers.aim(tab, column, row)
    tab.hover(css("h1"))
    expect tab.texts(css(".caption")) == before
  }
}
