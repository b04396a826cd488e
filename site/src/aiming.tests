// The mouse, the keys and Hint share one aim. These check who has it, and what a click then does.
import random
import test_tabs { BrowserTab, css, role, wait }
import ./grid { cell_under, pixel }
import ./helpers { aim, caption, days_left, lenses, no_aim, no_win, open_at, open_game, picked }
import ./pixels { is_molten }
import ./rules/cell { Spot }
import ./rules/game { Game }
import ./rules/lens { Injection, Lens }
import ./rules/wild/grades { Wild }
import ./rules/wild/maker
import ./words

with test_tabs

fn open_steep_1() -> BrowserTab { open_at("/?wild=steep-1", window: (1280, 900)) }

// Clicks wherever the mouse is, and waits for the night to pass.
fn click(tab: BrowserTab) {
  tab.pointer_down()
  tab.pointer_up()
  wait(4s)
}

// A twitch leaves the mouse in the same cell.
fn twitch(tab: BrowserTab, column: Int, row: Int) {
  (x, y) = pixel(tab, column, row)
  tab.point_at(css("canvas"), x + 2.0, y)
}

// A blister is two cells thick only in its middle column.
fn has_blister(tab: BrowserTab, column: Int, row: Int) -> Bool {
  is_molten(tab, column, row) and is_molten(tab, column, row + 1)
}

test "after H, a twitch changes nothing, and a click takes the hint" {
  tab = open_steep_1()
  aim(tab, 2, 0)
  tab.press("h")
  expect caption(tab).starts_with("Blister in column 17, 7 deep")
  if each(false, true) { twitch(tab, 2, 0) }
  expect caption(tab).starts_with("Blister in column 17, 7 deep")
  click(tab)
  expect days_left(tab) == "1 day of swelling left"
  tab.click("Hint")
  expect caption(tab).starts_with("Sill in column 9, 7 deep")
}

test "after H, the mouse takes the aim back in another cell" {
  tab = open_steep_1()
  aim(tab, 2, 0)
  tab.press("h")
  aim(tab, 3, 0)
  expect caption(tab) == "Blister in column 4, 5 deep: the ground rises."
  click(tab)
  expect has_blister(tab, 3, 0)
}

test "after the arrow keys, a click injects where they aimed" {
  tab = open_steep_1()
  aim(tab, 2, 0)
  for key in ["right", "right"] { tab.press(key) }
  expect caption(tab) == "Blister in column 5, 7 deep: the ground rises."
  click(tab)
  expect has_blister(tab, 4, 0)
}

test "the preview follows a resting mouse when the page scrolls" {
  tab = open_game(mountain: 3)
  tab.resize(800, 700)
  aim(tab, 8, 7)
  expect caption(tab) == "Dome in column 9, 2 deep: 2 boulders roll."
  tab.scroll_by(css("canvas"), 0.0, 120.0)
  wait(300ms)
  expect caption(tab) == "Too close! Magma can't touch a tunnel."
  click(tab)
  expect days_left(tab) == "1 day of swelling left"
}

test "an arrow key keeps the aim when it scrolls the picture under the mouse" {
  tab = open_steep_1()
  tab.resize(800, 600)
  aim(tab, 2, 0)
  tab.scroll_by(css("canvas"), 0.0, -100.0)
  wait(300ms)
  top = tab.bounding_box(css("canvas")).y
  for key in ["right", "down", "down", "down", "down"] { tab.press(key) }
  wait(300ms)
  expect tab.bounding_box(css("canvas")).y < top - 40.0
  expect caption(tab) == "Blister in column 4, 5 deep: the ground rises."
}

test "an arrow key's aim stays when the mouse slips off the picture, but not past another cell" {
  tab = open_steep_1()
  aim(tab, 2, 0)
  tab.press("right")
  tab.hover(css("h1"))
  expect caption(tab) == "Blister in column 4, 5 deep: the ground rises."
  aim(tab, 2, 0)
  tab.hover(css("h1"))
  expect caption(tab) == no_aim
}

test "a twitch doesn't hide a hint that has no mark, and a click then goes under the mouse" {
  tab = open_steep_1()
  helpers.inject(tab, 2, 0)
  tab.press("h")
  twitch(tab, 2, 0)
  expect caption(tab) == no_win
  click(tab)
  expect tab.is_visible("The days have run out") and is_molten(tab, 0, 0)
}

test "on a new day, nothing is aimed until the mouse stirs or clicks" {
  tab = open_steep_1()
  aim(tab, 2, 0)
  for key in ["h", "r"] { tab.press(key) }
  expect caption(tab) == no_aim
  if each(false, true) {
    twitch(tab, 2, 0)
    expect caption(tab).starts_with("Blister in column 3,")
  }

  click(tab)
  expect has_blister(tab, 2, 0)
}

test "Enter makes the mouse's move while nothing has the focus" {
  tab = open_steep_1()
  aim(tab, 2, 0)
  tab.press("enter")
  wait(4s)
  expect has_blister(tab, 2, 0)
}

test "Enter on a lens's button is for that button, and a click still makes the move" {
  tab = open_game(mountain: 5, window: (1280, 900))
  tab.click("Dome 9 cells")
  aim(tab, 17, 1)
  expect caption(tab) == "Dome in column 18, 7 deep: tunnels join."
  tab.press("enter")
  wait(4s)
  expect days_left(tab) == "2 days of swelling left"
  click(tab)
  expect days_left(tab) == "1 day of swelling left"
}

test "an Enter that's still held from the card's button makes no move" {
  tab = open_game(window: (1280, 900))
  helpers.inject(tab, 12, 7)
  expect tab.is_visible("The days have run out")
  tab.key_down("enter")
  tab.key_repeat("enter")
  aim(tab, 12, 1)
  tab.key_repeat("enter")
  wait(4s)
  expect days_left(tab) == "1 day of swelling left"
  tab.key_up("enter")
  tab.press("enter")
  wait(4s)
  expect tab.is_visible("The marmot is home")
}

test "which keys inject depends on whether the picture has the focus" {
  (key, on_picture, on_nothing) = each(
    ("enter", true, true),
    ("shift+enter", false, true),
    ("space", true, false),
    ("shift+space", false, false),
  )
  (tab, is_focused) = (open_steep_1(), each(true, false))
  if is_focused { tab.focus(css("canvas")) }
  aim(tab, 2, 0)
  tab.press(key)
  expect (days_left(tab) == "1 day of swelling left")
    == if is_focused { on_picture } else { on_nothing }
}

test "on the picture, a held Enter makes the move as soon as there is one" {
  tab = open_steep_1()
  tab.focus(css("canvas"))
  tab.key_down("enter")
  aim(tab, 2, 0)
  expect days_left(tab) == "2 days of swelling left"
  tab.key_repeat("enter")
  expect days_left(tab) == "1 day of swelling left"
}

test "with the mouse on the picture, Inject shows after H but not after an arrow key" {
  tab = open_steep_1()
  aim(tab, 2, 0)
  tab.press("right")
  expect not tab.is_visible(role(:button, "Inject"))
  tab.press("h")
  expect tab.is_visible(role(:button, "Inject"))
}

test "a right click, or a press that's dragged off the canvas, injects nothing" {
  tab = open_game()
  aim(tab, 12, 1)
  tab.right_click(css("canvas"))
  aim(tab, 12, 1)
  tab.pointer_down()
  aim(tab, 26, 1)
  tab.pointer_up()
  wait(4s)
  expect lenses(tab) == ["Dome 9 cells"]
}

test "a finger only aims, and a button injects" {
  tab = open_game()
  tab.resize(390, 800)
  (x, y) = pixel(tab, 12, 1)
  tab.finger_down(css("canvas"), x - 60.0, y)
  tab.finger_move(css("canvas"), x, y)
  tab.finger_up()
  wait(4s)
  expect lenses(tab) == ["Dome 9 cells"]
  tab.tap("Inject")
  wait(4s)
  expect tab.is_visible("The marmot is home") and not tab.overflows_horizontally(css("html"))
}

// Returns where that is in the window, since pointing may first scroll the picture into view.
fn point_at(tab: BrowserTab, across: F64, down: F64) -> (F64, F64) {
  tab.point_at(css("canvas"), across, down)
  picture = tab.bounding_box(css("canvas"))
  (picture.x + across, picture.y + down)
}

fn picked_at(tab: BrowserTab, spot: Spot) -> Injection {
  lens = Lens.all.first_where(it => it.title == picked(tab)) else panic("a lens is picked")
  Injection { lens, at: spot }
}

fn line_for(game: Game, injection: Injection) -> Text {
  day = game.play(injection) catch reason { return words.refusal(reason) }
  words.forecast(game, day)
}

// Does that, and expects the move that the line names, or no move if the line refuses it.
fn expect_move_as_shown(tab: BrowserTab, game: Game, make_move: fn()) {
  (line, days) = (caption(tab), days_left(tab))
  shown = game.mountain.spots(_ => true).map(spot => picked_at(tab, spot)).first_where(it => {
    depth = game.mountain.columns[it.at.column].size - it.at.row
    line.starts_with("{it.lens.title} in column {it.at.column + 1}, {depth} deep:")
  })

  make_move()
  wait(4s)
  expect (days_left(tab) != days) == (shown is not none)
  injection = shown else return
  for column in injection.first_column()..=injection.last_column() {
    for level in 0..injection.lift(column) {
      expect is_molten(tab, column, injection.at.row + level)
    }
  }
}

type Step = move | twitch | wheel | hint | arrow | next_lens

test "however the mouse, the keys and the wheel are mixed, the move is the one that's shown" {
  set_time_limit(120s)
  var rng = random.new(each(1..=24))
  game = maker.level(Wild { grade: :steep, number: 1 }).start
  tab = open_at("/?wild=steep-1")
  tab.resize(800, 700)

  // The mouse's place in the window. It keeps low in the picture, where most moves are allowed.
  var x = 0.0, y = 0.0
  for turn in 0..6 {
    step = if turn == 0 { Step.move } else { Step.all[rng.below(Step.all.size)] }
    (was_in, line) = (cell_under(tab, x, y), caption(tab))
    match step {
      :move => {
        (across, down) = pixel(tab, rng.below(24), 1 + rng.below(3))
        (x, y) = point_at(tab, across, down)
      }
      :twitch if was_in is not none => {
        picture = tab.bounding_box(css("canvas"))
        (x, y) = point_at(tab, x + 2.0 - picture.x, y - picture.y)
      }
      :wheel if was_in is not none => tab.scroll_by(css("canvas"), 0.0, [-67.0, 33.0][rng.below(2)])
      :hint => tab.press("h")
      :arrow => tab.press(["left", "right", "up", "down"][rng.below(4)])
      :next_lens => tab.press("l")
      else => continue
    }

    wait(300ms)
    now_in = cell_under(tab, x, y) else continue
    if step == :twitch and now_in == was_in and line.contains(" in column ") {
      expect caption(tab) == line
    }

    is_in_rock = game.mountain.cell(now_in.column, now_in.row) is not none
    if step is :move | :wheel and now_in != was_in and is_in_rock {
      expect caption(tab) == line_for(game, picked_at(tab, now_in))
    }
  }

  // With nothing aimed, a click is for the cell under the mouse, which another test covers.
  is_aimed = not caption(tab).starts_with("Pick a spot")
  if is_aimed and cell_under(tab, x, y) is not none and rng.below(3) > 0 {
    expect_move_as_shown(tab, game, () => click(tab))
  } else if tab.is_visible(role(:button, "Inject")) {
    expect_move_as_shown(tab, game, () => tab.click("Inject"))
  } else {
    expect_move_as_shown(tab, game, () => tab.press("enter"))
  }
}
