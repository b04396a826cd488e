import test_tabs { BrowserTab, wait }
import ../helpers { inject }
import ../pixels { arrow_at, open_full_size }
import ../rules/cell { Spot }

with test_tabs

// Lists the boulders that can be seen from left to right, each as its arrow, column and row.
fn boulders_seen(tab: BrowserTab) -> List<Text> {
  var seen = List<Text>()
  for column in 0..24 {
    for row in 4..14 {
      arrow = arrow_at(tab, Spot { column, row }) else continue
      seen.push("{arrow.name} {column} {row}")
    }
  }

  seen
}

test "a boulder on a peak rolls the way that its drawn arrow points, and keeps that arrow" {
  tab = open_full_size(3)
  expect boulders_seen(tab) == ["right 8 9", "left 9 9"]

  // A dome makes a peak of the column that it's under. The other boulder is lower, and goes first.
  inject(tab, 8, 6)
  wait(2s)
  expect boulders_seen(tab) == ["left 12 7", "right 12 8"]
  tab.click("Undo")
  inject(tab, 9, 6)
  wait(2s)
  expect boulders_seen(tab) == ["right 3 5", "left 4 6"]
}
