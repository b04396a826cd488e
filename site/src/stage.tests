// These read the drawing back from the canvas, and compare it with the levels' sketches.
import test_tabs { BrowserTab }
import ./helpers { color, open_game }

with test_tabs

fn is_sky(tab: BrowserTab, column: Int, row: Int) -> Bool {
  seen = color(tab, column, row)
  seen.b > 180 and seen.b >= seen.r
}

test "each column is drawn to its height" {
  tab = open_game()
  for (column, height) in [(5, 6), (6, 7), (11, 9), (18, 12), (23, 8)] {
    expect is_sky(tab, column, height) and not is_sky(tab, column, height - 1)
  }
}
