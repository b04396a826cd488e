// Where things are in the picture. It's drawn in units of its own, and scaled to fit the canvas.
import ../rules/cell { Spot }

pub const cell_size = 40.0
pub const half_cell = 20.0
pub const width = 960.0
pub const height = 690.0

// The lowest row stands on this line, and the magma chamber glows beneath it.
pub const base = 650.0

pub data Point { x: F64, y: F64 }
pub Point is vector

pub fn left_of(column: Int) -> F64 { F64(column) * cell_size }
pub fn middle_of(column: Int) -> F64 { left_of(column) + half_cell }
pub fn floor_of(row: F64) -> F64 { base - row * cell_size }

pub fn center_of(spot: Spot) -> Point {
  Point { x: middle_of(spot.column), y: floor_of(F64(spot.row)) - half_cell }
}

pub fn spot_at(point: Point) -> Spot {
  Spot { column: whole_cells(point.x), row: whole_cells(base - point.y) }
}

fn whole_cells(length: F64) -> Int { (length / cell_size).floor().to_int_clamped(-1, 99) }

expect spot_at(Point { x: 39.0, y: 649.0 }) == Spot { column: 0, row: 0 }
expect spot_at(Point { x: 41.0, y: 609.0 }) == Spot { column: 1, row: 1 }
expect spot_at(Point { x: -1.0, y: 651.0 }) == Spot { column: -1, row: -1 }
