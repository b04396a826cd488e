// Where things are in the picture. It's drawn in units of its own, and scaled to fit the canvas.
import ../rules/cell { Spot }
import ../rules/lens { Injection }

pub const cell_size = 40.0
pub const half_cell = 20.0
pub const width = 960.0
pub const height = 690.0

// The lowest row stands on this line, and the magma chamber glows beneath it.
pub const base = 650.0

pub data Point { x: F64, y: F64 }
pub Point is vector

pub fn left_of(column: Int) -> F64 { F64(column) * cell_size }
pub fn middle_of(column: Int) -> F64 { left_of(column) + half_cell }
pub fn floor_of(row: F64) -> F64 { base - row * cell_size }

pub fn center_of(spot: Spot) -> Point {
  Point { x: middle_of(spot.column), y: floor_of(F64(spot.row)) - half_cell }
}

// The top left corner of each cell that a lens fills.
pub fn lens_cells(injection: Injection) -> List<Point> {
  var corners = List<Point>()
  for column in injection.first_column()..=injection.last_column() {
    for level in 1..=injection.lift(column) {
      corners.push(Point { x: left_of(column), y: floor_of(F64(injection.at.row + level)) })
    }
  }

  corners
}

// The top left and bottom right corners of the box around those cells.
pub fn lens_bounds(injection: Injection) -> (Point, Point) {
  cells = lens_cells(injection)
  var low = cells[0], high = cells[0]
  for corner in cells {
    low = Point { x: min(low.x, corner.x), y: min(low.y, corner.y) }
    high = Point { x: max(high.x, corner.x), y: max(high.y, corner.y) }
  }

  (low, high + Point { x: cell_size, y: cell_size })
}

pub fn spot_at(point: Point) -> Spot {
  Spot { column: whole_cells(point.x), row: whole_cells(base - point.y) }
}

fn whole_cells(length: F64) -> Int { (length / cell_size).floor().to_int_clamped(-1, 99) }

expect spot_at(Point { x: 39.0, y: 649.0 }) == Spot { column: 0, row: 0 }
expect spot_at(Point { x: 41.0, y: 609.0 }) == Spot { column: 1, row: 1 }
expect spot_at(Point { x: -1.0, y: 651.0 }) == Spot { column: -1, row: -1 }

expect lens_bounds(Injection { lens: :dome, at: Spot { column: 12, row: 1 } })
  == (Point { x: 400.0, y: 490.0 }, Point { x: 600.0, y: 610.0 })
