// The shapes that magma comes in, and the move that places one.
import ./cell { Spot }

// A lens reaches `radius` columns to each side of its middle.
pub table Lens | title: Str | radius: Int | peak: Int | cells: Int {
  blister      | "Blister"  | 1           | 2         | 4
  sill         | "Sill"     | 2           | 2         | 8
  dome         | "Dome"     | 2           | 3         | 9
}

// How many cells thick the lens is, `offset` columns from its middle.
pub fn Lens.thickness(self, offset: Int) -> Int {
  if offset < -@radius or offset > @radius { return 0 }
  min(@peak, @radius + 1 - offset.abs())
}

// `at` is the middle of the lens's flat floor.
pub data Injection { lens: Lens, at: Spot }

pub fn Injection.first_column(self) -> Int { @at.column - @lens.radius }
pub fn Injection.last_column(self) -> Int { @at.column + @lens.radius }
pub fn Injection.lift(self, column: Int) -> Int { @lens.thickness(column - @at.column) }

fn profile(lens: Lens) -> List<Int> { List.filled_by(7, i => lens.thickness(i - 3)) }

expect profile(:blister) == [0, 0, 1, 2, 1, 0, 0]
expect profile(:sill) == [0, 1, 2, 2, 2, 1, 0]
expect profile(:dome) == [0, 1, 2, 3, 2, 1, 0]
