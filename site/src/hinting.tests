// Hint's answer has to be on the screen when it's given.
import test_tabs { BoundingBox, BrowserTab, css, open_blank_tab, role, wait }
import ./helpers { caption, is_on_screen, open_at }
import ./rules/cell { Spot }
import ./rules/lens { Injection }

with test_tabs

const steep_1_mark = Injection { lens: :blister, at: Spot { column: 16, row: 2 } }

fn open_phone(address: Str, width: Int, height: Int) -> BrowserTab {
  tab = open_blank_tab()
  tab.add_touch_screen()
  tab.resize(width, height)
  tab.visit(address)
  tab.set_frame_rate(4)
  wait(300ms)
  tab
}

fn box_of(tab: BrowserTab, mark: Injection) -> BoundingBox {
  picture = tab.bounding_box(css("canvas"))
  size = picture.width / 24.0
  BoundingBox {
    x: picture.x + size * F64(mark.first_column()),
    y: picture.y + size * (16.25 - F64(mark.at.row + mark.lens.peak)),
    width: size * F64(2 * mark.lens.radius + 1),
    height: size * F64(mark.lens.peak),
  }
}

// The line, and any mark with its Inject button.
fn answer(tab: BrowserTab, mark: Injection?) -> List<BoundingBox> {
  line = tab.bounding_box(css(".caption p"))
  injection = mark else return [line]
  [line, box_of(tab, injection), tab.bounding_box(role(:button, "Inject"))]
}

test "on a phone that's held sideways, Hint brings its mark, its line and Inject into view" {
  (width, height) = each((667, 375), (844, 390))
  tab = open_phone("/?wild=steep-1", width, height)
  tab.tap("Hint")
  expect caption(tab).starts_with("Blister in column 17, 7 deep")
  expect answer(tab, steep_1_mark).all(box => is_on_screen(box, height))
}

test "on a phone that's held sideways, the advice to pick another lens comes into view" {
  (width, height) = each((667, 375), (844, 390))
  tab = open_phone("/?wild=steep-20", width, height)
  tab.tap("Hint")
  expect caption(tab) == "The Sill has no good place today. Pick the Dome, and ask again."
  expect answer(tab, none).all(box => is_on_screen(box, height))
}

test "the aim stays on the mark when a click on Hint scrolls the page" {
  tab = open_at("/?wild=steep-1")
  tab.resize(800, 700)
  tab.scroll_by(css("h1"), 0.0, 2000.0)
  tab.click("Hint")
  wait(300ms)
  expect caption(tab).starts_with("Blister in column 17, 7 deep")
  expect answer(tab, steep_1_mark).all(box => is_on_screen(box, 700))
}

test "Hint scrolls nothing if its answer is in view" {
  tab = open_at("/?wild=steep-1")
  tab.resize(1280, 900)
  picture = tab.bounding_box(css("canvas"))
  each(tab.click("Hint"), tab.press("h"))
  wait(300ms)
  expect tab.bounding_box(css("canvas")) == picture
}
