// What Hint says and marks. scrolling.tests checks that it's on the screen.
import test_tabs { BrowserTab, css, role, wait }
import ./helpers {
  aim, caption, days_left, follow_hints, inject, no_aim, no_win, open_at, open_game, pick, picked,
}
import ./pixels { above, cells_of, open_full_size, open_wild_full_size, probe, white }
import ./rules/cell { Spot }
import ./rules/game { Game }
import ./rules/wild/grades { Wild }
import ./rules/wild/maker

with test_tabs

test "the hints lead through every mountain, from the first to the last" {
  set_time_limit(120s)
  tab = open_game()
  tab.set_frame_rate(1)
  for number in 1..=12 {
    follow_hints(tab)
    expect tab.is_visible("The marmot is home") and tab.count(css(".peak.finished")) == number
    if number < 12 { tab.click("Next mountain") }
  }

  expect tab.is_visible("You've finished all twelve!") and tab.is_visible("Play Gentle 1")
}

test "a hint says so when the game can no longer be won" {
  tab = open_game(mountain: 5)
  inject(tab, 3, 0)
  tab.click("Hint")
  expect caption(tab) == no_win
  tab.click("Undo")
  expect caption(tab) == no_aim
}

test "a hint goes on from the player's own first day" {
  tab = open_game(mountain: 5)
  tab.click("Dome 9 cells")
  inject(tab, 17, 0)
  tab.click("Hint")
  expect caption(tab) == "Sill in column 11, 8 deep: tunnels join."
}

test "a mouse can cross the picture on its way from Hint to Inject" {
  tab = open_game()
  tab.click("Hint")
  aim(tab, 22, 1)
  tab.hover(css(".caption p"))
  tab.click("Inject")
  wait(4s)
  expect tab.is_visible("The marmot is home")
}

test "a mouse that only crosses the picture leaves it as it was, with any hint or none" {
  tab = open_game(mountain: 5)
  if each(none, some(3), some(10), some(17)) is some(column) { inject(tab, column, 0) }
  tab.hover(css("h1"))
  if each(false, true) { tab.click("Hint") }
  before = tab.texts(css(".caption"))

  // These are a place that's allowed, one that's refused, the sky and the magma chamber.
  for (column, row) in [(20, 0), (0, 0), (2, 14), (12, -1)] {
    aim(tab, column, row)
    tab.hover(css("h1"))
    expect tab.texts(css(".caption")) == before
  }
}

// True if the line is about this place, at one of these depths.
fn is_aimed(tab: BrowserTab, place: Str, depths: [Int]) -> Bool {
  depths.any(depth => caption(tab).starts_with("{place}, {depth} deep:"))
}

test "a hint leaves the picked lens picked, aims it, and costs no day" {
  tab = open_at("/?wild=steep-1")
  expect picked(tab) == "Blister"
  tab.click("Hint")
  expect picked(tab) == "Blister" and is_aimed(tab, "Blister in column 17", [7, 8, 9])
  expect days_left(tab) == "2 days of swelling left" and tab.is_disabled("Undo")
  tab.click("Inject")
  wait(6s)
  tab.click("Hint")
  tab.click("Inject")
  wait(6s)
  expect tab.is_visible("The marmot is home")
}

test "each lens has its own hint, which is the same whenever it's asked for" {
  tab = open_at("/?wild=steep-1")
  pick(tab, 2)
  tab.click("Hint")
  expect is_aimed(tab, "Sill in column 9", [7, 8])
  first = caption(tab)
  pick(tab, 1)
  expect caption(tab) == no_aim and not tab.is_visible(role(:button, "Inject"))
  tab.click("Hint")
  expect is_aimed(tab, "Blister in column 17", [7, 8, 9])
  pick(tab, 2)
  tab.click("Hint")
  expect caption(tab) == first
}

test "H answers for the lens that L has picked" {
  tab = open_game(mountain: 12)
  tab.press("h")
  expect is_aimed(tab, "Blister in column 6", [8, 9, 10])
  tab.press("l")
  expect caption(tab) == no_aim
  tab.press("h")
  expect is_aimed(tab, "Sill in column 7", [8, 9, 10])
  for key in ["l", "h"] { tab.press(key) }
  expect is_aimed(tab, "Dome in column 13", [1])
}

test "a second day begins with the first lens, and its hint goes by the picked one too" {
  tab = open_at("/?wild=sheer-4")
  tab.click("Hint")
  expect is_aimed(tab, "Blister in column 9", [7])
  tab.click("Inject")
  wait(6s)
  expect picked(tab) == "Sill"
  tab.click("Hint")
  expect is_aimed(tab, "Sill in column 13", [10, 11])
  pick(tab, 2)
  tab.click("Hint")
  expect picked(tab) == "Dome" and is_aimed(tab, "Dome in column 11", [1, 2, 3, 4])
}

test "of two lenses with one shape, a hint leaves the player's picked, and serves for both" {
  tab = open_at("/?wild=steep-2")
  pick(tab, 2)
  tab.click("Hint")
  expect tab.count(css(".lens:nth-child(2)[aria-pressed=true]")) == 1
  expect is_aimed(tab, "Blister in column 18", [9])
  pick(tab, 1)
  expect tab.count(css(".lens:nth-child(1)[aria-pressed=true]")) == 1
  expect is_aimed(tab, "Blister in column 18", [9])
}

test "an aim that the player has moved off the mark stays when another lens is picked" {
  tab = open_game(mountain: 5)
  for key in ["h", "down", "l"] { tab.press(key) }
  expect is_aimed(tab, "Dome in column 11", [9])
}

test "a lens that can't go today stays picked, and the hint names one that can" {
  tab = open_at("/?wild=steep-20")
  tab.press("up")
  tab.click("Hint")
  expect caption(tab) == "The Sill has no good place today. Pick the Dome, and ask again."
  expect picked(tab) == "Sill" and not tab.is_visible(role(:button, "Inject"))
  pick(tab, 2)
  expect caption(tab) == no_aim
  pick(tab, 1)
  follow_hints(tab)
  expect tab.is_visible("The marmot is home")
}

test "the help says that Hint goes by the picked lens" {
  tab = open_game()
  tab.click("How to play")
  expect tab.has_text(css(".rules"), "Hint goes by the lens that you've picked")
}

test "a dead end is one for every lens" {
  tab = open_game(mountain: 9)
  inject(tab, 2, 0)
  tab.click("Hint")
  pick(tab, 2)
  expect picked(tab) == "Dome"
  expect caption(tab) == no_win
}

test "a hint's mark stays on its cell while the mouse is elsewhere, until the day is played" {
  tab = open_full_size(5)
  spot = Spot { column: 10, row: 2 }
  tab.click("Hint")
  aim(tab, 20, 0)
  wait(300ms)
  expect probe(tab, spot, 0, 0) == white
  inject(tab, 20, 0)
  expect probe(tab, spot, 0, 0) != white
}

// The cells that have a hint's white dot.
fn marks(tab: BrowserTab, game: Game) -> List<Spot> {
  wait(300ms)
  cells_of(game).filter(spot => probe(tab, spot, 0, 0) == white and probe(tab, spot, 0, 4) == white)
}

test "a lens of another shape takes the mark away, until Hint is pressed again" {
  set_time_limit(120s)
  wild = Wild { grade: :steep, number: 1 }
  (tab, start) = (open_wild_full_size(wild), maker.level(wild).start)
  pick(tab, 2)
  tab.click("Hint")
  first = marks(tab, start)
  expect first.map(spot => spot.column + 1) == [9]
  for position in [1, 2, 1] {
    pick(tab, position)
    expect marks(tab, start).is_empty()
  }

  tab.click("Hint")
  expect marks(tab, start).map(spot => spot.column + 1) == [17]
  pick(tab, 2)
  tab.click("Hint")
  expect marks(tab, start) == first
}

test "a lens of the same shape keeps the mark" {
  wild = Wild { grade: :steep, number: 2 }
  (tab, start) = (open_wild_full_size(wild), maker.level(wild).start)
  pick(tab, 2)
  tab.click("Hint")
  pick(tab, 1)
  expect marks(tab, start) == [Spot { column: 17, row: above(start, 17).row - 9 }]
}

test "a dead end has no mark" {
  wild = Wild { grade: :steep, number: 1 }
  (tab, start) = (open_wild_full_size(wild), maker.level(wild).start)
  at = Spot { column: 1, row: above(start, 1).row - 3 }
  aim(tab, at.column, at.row)
  expect caption(tab).starts_with("Blister in column 2, 3 deep:")
  inject(tab, at.column, at.row)
  tab.click("Hint")
  expect caption(tab) == no_win
  expect marks(tab, start.play(Injection { lens: :blister, at }).game).is_empty()
}
