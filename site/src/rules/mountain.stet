// A mountain in cross section, and how magma swells it.
import ./cell { Cell, Feature, Spot, magma }
import ./lens { Injection }

pub const max_height = 15

// Each column lists its cells from the bottom up.
pub data Mountain { columns: List<List<Cell>> }

pub type Refusal = off_the_edge | would_erupt | too_high | splits_granite | scorches_tunnel

pub fn Mountain.width(self) -> Int { @columns.size }

pub fn Mountain.heights(self) -> List<Int> {
  claim result.size == @columns.size and every i, cells in @columns { result[i] == cells.size }

  @columns.map(cells => cells.size)
}

// Returns none for the sky, and for anywhere outside the picture.
pub fn Mountain.cell(self, column: Int, row: Int) -> Cell? {
  if 0 <= column < @columns.size and 0 <= row < @columns[column].size {
    @columns[column][row]
  } else {
    none
  }
}

pub fn Mountain.feature(self, column: Int, row: Int) -> Feature {
  claim if 0 <= column < @columns.size and 0 <= row < @columns[column].size {
    result == @columns[column][row].feature
  } else {
    result == :solid
  }

  @cell(column, row)?.feature else :solid
}

// Returns the cells that have such a feature, from left to right.
pub fn Mountain.spots(self, is_wanted: fn(Feature) -> Bool) -> List<Spot> {
  claim every spot: Spot {
    result.has(spot) == (@cell(spot.column, spot.row) is some(cell) and is_wanted(cell.feature))
  }

  claim every spot in result { is_no_later(result[0], spot) }

  var found = List<Spot>()
  for column, cells in @columns {
    for row, cell in cells {
      if is_wanted(cell.feature) { found.push(Spot { column, row }) }
    }
  }

  found
}

fn Mountain.is_tunnel(self, column: Int, row: Int) -> Bool { @feature(column, row).is_tunnel }

// Fails with a Refusal if the lens can't go there.
pub fn Mountain.injected(self, injection: Injection, day: Int) -> Mountain {
  claim succeeds == fits(self, injection)

  // An injection adds an exact number of cells.
  claim if succeeds {
    cell_count(result) == cell_count(self) + injection.lens.cells
  }

  // Every column keeps all of its older cells in their order, with the magma in between.
  claim if succeeds { is_swollen(self, injection, day, result) }

  // Fresh magma never shares an edge with a tunnel, so no marmot is scorched.
  claim if succeeds {
    every column in 0..@columns.size {
      every row in injection.at.row..injection.at.row + lift(injection, column) {
        not touches_tunnel(result, column, row)
      }
    }
  }

  if @refusal(injection) is some(reason) { fail reason }
  @swollen(injection, day)
}

fn Mountain.swollen(self, injection: Injection, day: Int) -> Mountain {
  claim cell_count(result) == cell_count(self) + injection.lens.cells
  claim is_swollen(self, injection, day, result)

  var columns = @columns
  for column in injection.first_column()..=injection.last_column() {
    (cells, row) = (@columns[column], injection.at.row)
    columns[column] = cells[..row] + List.filled(injection.lift(column), magma(day)) + cells[row..]
  }

  Mountain { columns }
}

// Says why the injection can't be made, or returns none if it can.
pub fn Mountain.refusal(self, injection: Injection) -> Refusal? {
  claim (result is none) == fits(self, injection)

  (first, last, row) = (injection.first_column(), injection.last_column(), injection.at.row)
  if first < 0 or last >= @width() or row < 0 { return :off_the_edge }
  for column in first..=last {
    if @column_refusal(column, row, injection.lift(column)) is some(reason) { return reason }
  }

  if @is_tunnel(first - 1, row) or @is_tunnel(last + 1, row) { return :scorches_tunnel }
  none
}

fn Mountain.column_refusal(self, column: Int, row: Int, rise: Int) -> Refusal? {
  height = @columns[column].size
  if row >= height { return :would_erupt }
  if @is_tunnel(column, row) or @is_tunnel(column, row - 1) { return :scorches_tunnel }
  if @columns[column][row].rock == :granite { return :splits_granite }
  if height + rise > max_height { return :too_high }
  none
}

// True of the leftmost cell that has the feature, or the lowest of those.
pub spec fn is_first(mountain: Mountain, feature: Feature, first: Spot) -> Bool {
  mountain.feature(first.column, first.row) == feature and every spot: Spot {
    if mountain.feature(spot.column, spot.row) == feature { is_no_later(first, spot) }
  }
}

spec fn is_no_later(a: Spot, b: Spot) -> Bool {
  a.column < b.column or (a.column == b.column and a.row <= b.row)
}

pub spec fn cell_count(mountain: Mountain) -> Int { mountain.columns.sum(cells => cells.size) }

spec fn lift(injection: Injection, column: Int) -> Int {
  distance = max(column - injection.at.column, injection.at.column - column)
  max(0, min(injection.lens.peak, injection.lens.radius + 1 - distance))
}

pub spec fn is_swollen(before: Mountain, injection: Injection, day: Int, after: Mountain) -> Bool {
  floor = injection.at.row
  after.columns.size == before.columns.size and every column, cells in before.columns {
    if lift(injection, column) == 0 {
      after.columns[column] == cells
    } else {
      0 <= floor <= cells.size
        and after.columns[column]
          == cells[..floor] + List.filled(lift(injection, column), magma(day)) + cells[floor..]
    }
  }
}

pub spec fn fits(mountain: Mountain, injection: Injection) -> Bool {
  (middle, radius, row) = (injection.at.column, injection.lens.radius, injection.at.row)
  0 <= middle - radius
    and middle + radius < mountain.columns.size
    and not has_tunnel(mountain, middle - radius - 1, row)
    and not has_tunnel(mountain, middle + radius + 1, row)
    and every column in middle - radius..=middle + radius {
      0 <= row < mountain.columns[column].size
        and mountain.columns[column].size + lift(injection, column) <= max_height
        and mountain.columns[column][row].rock != :granite
        and not has_tunnel(mountain, column, row)
        and not has_tunnel(mountain, column, row - 1)
    }
}

spec fn has_tunnel(mountain: Mountain, column: Int, row: Int) -> Bool {
  0 <= column < mountain.columns.size
    and 0 <= row < mountain.columns[column].size
    and mountain.columns[column][row].feature is :tunnel | :den | :pup | :larder | :door
}

spec fn touches_tunnel(mountain: Mountain, column: Int, row: Int) -> Bool {
  has_tunnel(mountain, column - 1, row)
    or has_tunnel(mountain, column + 1, row)
    or has_tunnel(mountain, column, row - 1)
    or has_tunnel(mountain, column, row + 1)
}
