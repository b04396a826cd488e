// Hint's answer has to be on the screen when it's given.
import test_tabs { BoundingBox, BrowserTab, css, role, wait }
import ./grid { box_of }
import ./helpers { caption, is_on_screen, open_at, open_game, pick }
import ./rules/cell { Spot }
import ./rules/lens { Injection }
import ./rules/levels

with test_tabs

const steep_1_mark = Injection { lens: :blister, at: Spot { column: 16, row: 2 } }

// The line, and any mark with its Inject button.
fn answer(tab: BrowserTab, mark: Injection?) -> List<BoundingBox> {
  line = tab.bounding_box(css(".caption p"))
  injection = mark else return [line]
  [line, box_of(tab, injection), tab.bounding_box(role(:button, "Inject"))]
}

test "on a phone that's held sideways, Hint brings its mark, its line and Inject into view" {
  (width, height) = each((667, 375), (844, 390))
  tab = open_at("/?wild=steep-1", window: (width, height), has_touch: true)
  tab.tap("Hint")
  expect caption(tab).starts_with("Blister in column 17, 7 deep")
  expect answer(tab, steep_1_mark).all(box => is_on_screen(box, height))
}

test "on a phone that's held sideways, the advice to pick another lens comes into view" {
  (width, height) = each((667, 375), (844, 390))
  tab = open_at("/?wild=steep-20", window: (width, height), has_touch: true)
  tab.tap("Hint")
  expect caption(tab) == "The Sill has no good place today. Pick the Dome, and ask again."
  expect answer(tab, none).all(box => is_on_screen(box, height))
}

test "the aim stays on the mark when a click on Hint scrolls the page" {
  tab = open_at("/?wild=steep-1")
  tab.resize(800, 700)
  tab.scroll_by(css("h1"), 0.0, 2000.0)
  tab.click("Hint")
  wait(300ms)
  expect caption(tab).starts_with("Blister in column 17, 7 deep")
  expect answer(tab, steep_1_mark).all(box => is_on_screen(box, 700))
}

test "Hint scrolls nothing if its answer is in view" {
  tab = open_at("/?wild=steep-1", window: (1280, 900))
  picture = tab.bounding_box(css("canvas"))
  each(tab.click("Hint"), tab.press("h"))
  wait(300ms)
  expect tab.bounding_box(css("canvas")) == picture
}

// A game for each of the three answers, with the start of its line and any mark. The second mark is
// near a summit.
fn open_each_answer() -> (BrowserTab, Text, Injection?) {
  match each(0..4) {
    0 => (open_at("/?wild=steep-1"), "Blister in column 17, 7 deep", steep_1_mark)
    1 => {
      tab = open_game(mountain: 12)
      pick(tab, 3)
      at = Spot { column: 12, row: levels.all[11].start.mountain.columns[12].size - 1 }
      (tab, "Dome in column 13, 1 deep", Injection { lens: :dome, at })
    }
    2 => (open_at("/?wild=steep-20"), "The Sill has no good place today.", none)
    else => {
      tab = open_at("/?wild=steep-1")
      helpers.inject(tab, 2, 0)
      (tab, "This mountain can't be finished from here.", none)
    }
  }
}

test "from anywhere in any window, Hint's answer is in view, and the page scrolls only for that" {
  set_time_limit(120s)
  (tab, line, mark) = open_each_answer()
  key = each("h", "enter")
  for (width, height) in [(280, 240), (320, 568), (667, 375), (800, 700), (844, 390), (1366, 650)] {
    tab.resize(width, height)
    for scroll in [0.0, 150.0, 400.0, 2000.0] {
      // The wheel leaves the mouse in the window, often on the picture.
      tab.focus("Hint")
      tab.scroll_by(css("main"), 0.0, -2000.0)
      tab.scroll_by(css("main"), 0.0, scroll)
      wait(300ms)
      top = tab.bounding_box(css("main")).y
      tab.press(key)
      wait(300ms)
      expect caption(tab).starts_with(line)
      boxes = answer(tab, mark)
      expect boxes.all(box => is_on_screen(box, height))
      moved = tab.bounding_box(css("main")).y - top
      if boxes.all(box => is_on_screen(BoundingBox { ..box, y: box.y - moved }, height)) {
        expect moved == 0.0
      }
    }
  }
}

test "a toast doesn't hide Hint's answer" {
  (width, height) = each((667, 375), (390, 500), (844, 390))
  (address, mark) = each(("/?wild=steep-1", some(steep_1_mark)), ("/?wild=steep-20", none))
  tab = open_at(address, window: (width, height), has_touch: true)
  tab.tap("Copy link")
  wait(300ms)
  tab.tap("Hint")
  toast = tab.bounding_box(css(".toast"))
  expect answer(tab, mark).all(box => is_on_screen(box, height) and not box.overlaps(toast))
}
