// Steps and questions that the page tests share.
import test_tabs { BrowserTab, TestColor, css, open_tab, wait }

pub fn open_game() -> BrowserTab {
  tab = open_tab("/")
  tab.set_frame_rate(4)
  wait(300ms)
  tab
}

// The middle of a cell, in the canvas's pixels. The picture is 24 cells wide, and its lowest row
// ends 16.25 cells from the top.
pub fn pixel(tab: BrowserTab, column: Int, row: Int) -> (F64, F64) {
  size = tab.bounding_box(css("canvas")).width / 24.0
  ((F64(column) + 0.5) * size, (15.75 - F64(row)) * size)
}

pub fn color(tab: BrowserTab, column: Int, row: Int) -> TestColor {
  (x, y) = pixel(tab, column, row)
  tab.color_at(css("canvas"), x, y)
}
