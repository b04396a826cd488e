// Where the cells are on the screen. This is the tests' own arithmetic, so that it can check
// picture/layout.stet and canvas.stet. test/chromium.mjs has the scripts' `middleOf`.
import test_tabs { BoundingBox, BrowserTab, css }
import ./rules/cell { Spot }
import ./rules/lens { Injection }

// The picture is this many cells wide, and its lowest row ends this many cells from its top.
const cells_across = 24.0
const cells_to_floor = 16.25

// The middle of a cell, in the pixels of a canvas of this width.
pub fn middle_of(column: Int, row: Int, width: F64) -> (F64, F64) {
  size = width / cells_across
  ((F64(column) + 0.5) * size, (cells_to_floor - 0.5 - F64(row)) * size)
}

// The same, for this tab's canvas.
pub fn pixel(tab: BrowserTab, column: Int, row: Int) -> (F64, F64) {
  middle_of(column, row, tab.bounding_box(css("canvas")).width)
}

// The box around a lens, in the window.
pub fn box_of(tab: BrowserTab, mark: Injection) -> BoundingBox {
  picture = tab.bounding_box(css("canvas"))
  size = picture.width / cells_across
  BoundingBox {
    x: picture.x + size * F64(mark.first_column()),
    y: picture.y + size * (cells_to_floor - F64(mark.at.row + mark.lens.peak)),
    width: size * F64(2 * mark.lens.radius + 1),
    height: size * F64(mark.lens.peak),
  }
}

// The cell at a point of the window, or none if that's off the picture.
pub fn cell_under(tab: BrowserTab, x: F64, y: F64) -> Spot? {
  picture = tab.bounding_box(css("canvas"))
  size = picture.width / cells_across
  if not (picture.y <= y < picture.y + picture.height) { return none }
  Spot {
    column: try ((x - picture.x) / size).floor().to_int(),
    row: try (cells_to_floor - (y - picture.y) / size).floor().to_int(),
  }
}
