import test_tabs
import ../helpers { inject }
import ../pixels { flag_red, open_full_size, probe }
import ../rules/cell { Spot }

test "a hollow that's been lifted as high as it can go still shows its flag" with test_tabs {
  tab = open_full_size(9)
  inject(tab, 20, 0)
  tab.click("Dome 9 cells")
  inject(tab, 20, 0)
  expect [10, 15, 20].any(up => probe(tab, Spot { column: 20, row: 15 }, 8, up) == flag_red)
}
