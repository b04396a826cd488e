// Steps and questions that the page tests share.
import json
import test_tabs { BoundingBox, BrowserTab, css, open_blank_tab, wait }
import ./grid { pixel }

// These are spelled out again here, so that they check the page's words.
pub const no_such = "There's no such mountain."
pub const no_aim = "Pick a spot in the rock, and inject magma there."
pub const no_win = "This mountain can't be finished from here. Undo a day."

// Sets the browser up, and opens the page in it. `finished` replaces what's saved, which is written
// out as the page wrote it before there were wild mountains. Few frames make a test quick.
pub fn open_at(
  address: Str,
  browser: Str = "tab",
  window: (Int, Int) = (1280, 800),
  has_touch: Bool = false,
  finished: List<Text>? = none,
  frame_rate: Int = 4,
) -> BrowserTab {
  tab = open_blank_tab(browser: browser)
  if has_touch { tab.add_touch_screen() }
  tab.resize(window.0, window.1)
  if finished is some(names) {
    tab.store(:local, "progress", `{"finished":` + json.encode<List<Text>>(names) + "}")
  }

  tab.visit(address)
  tab.set_frame_rate(frame_rate)
  wait(300ms)
  tab
}

// Opens one of the twelve, by its button.
pub fn open_game(mountain: Int = 1, window: (Int, Int) = (1280, 800)) -> BrowserTab {
  tab = open_at("/", window: window)
  tab.click(css(".peak", text: "{mountain}"))
  wait(300ms)
  tab
}

pub fn aim(tab: BrowserTab, column: Int, row: Int) {
  (x, y) = pixel(tab, column, row)
  tab.point_at(css("canvas"), x, y)
}

pub fn click_cell(tab: BrowserTab, column: Int, row: Int) {
  aim(tab, column, row)
  tab.pointer_down()
  tab.pointer_up()
}

// Injects, and waits until everything has stopped rolling.
pub fn inject(tab: BrowserTab, column: Int, row: Int) {
  click_cell(tab, column, row)
  wait(4s)
}

pub fn goals(tab: BrowserTab) -> List<Text> { tab.texts(css(".goals b")) }
pub fn lenses(tab: BrowserTab) -> List<Text> { tab.texts(css(".lens")) }
pub fn caption(tab: BrowserTab) -> Text { tab.texts(css(".caption p")).join("") }
pub fn title(tab: BrowserTab) -> Text { tab.texts(css(".story h2")).join("") }
pub fn days_left(tab: BrowserTab) -> Text { tab.texts(css(".days")).join("").lower_ascii() }

pub fn picked(tab: BrowserTab) -> Text { tab.texts(css(".lens[aria-pressed=true] b")).join("") }

// Lenses count from 1.
pub fn pick(tab: BrowserTab, position: Int) { tab.click(css(".lens:nth-child({position})")) }

// If the hint says to pick another lens and ask again, this does so.
pub fn follow_hint(tab: BrowserTab) {
  tab.click("Hint")
  if lenses(tab).find_where(lens => caption(tab).contains("Pick the {lens.cut(' ').0},"))
      is some(at) {
    pick(tab, at + 1)
    tab.click("Hint")
  }

  tab.click("Inject")
  wait(6s)
}

pub fn follow_hints(tab: BrowserTab) {
  for _ in 0..tab.count(css(".lens")) { follow_hint(tab) }
}

pub fn choose_grade(tab: BrowserTab, grade: Str) { tab.click(css(".grade", showing: grade)) }

pub fn enter_number(tab: BrowserTab, number: Str) {
  tab.type(css("input"), number)
  tab.press("enter")
}

pub fn choose_wild(tab: BrowserTab, grade: Str, number: Int) {
  choose_grade(tab, grade)
  enter_number(tab, "{number}")
}

// True if all of the box is between the top and the bottom of a window of this height.
pub fn is_on_screen(box: BoundingBox, height: Int) -> Bool {
  box.y >= 0.0 and box.y + box.height <= F64(height)
}
