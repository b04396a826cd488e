// What's joined to what. Tunnels and veins of water both connect only where cells share an edge.
import ./cell { Spot }
import ./mountain { Mountain }

pub type Passage = tunnel | vein

pub fn is_open(mountain: Mountain, passage: Passage, spot: Spot) -> Bool {
  claim result == match mountain.feature(spot.column, spot.row) {
    :tunnel | :den | :pup | :larder | :door => passage == :tunnel
    :vein | :source => passage == :vein
    :solid => false
  }

  feature = mountain.feature(spot.column, spot.row)
  match passage {
    :tunnel => feature.is_tunnel
    :vein => feature.is_vein
  }
}

pub fn shares_edge(a: Spot, b: Spot) -> Bool {
  (a.column - b.column).abs() + (a.row - b.row).abs() == 1
}

// Returns every cell of the passage that's joined to `start`, the nearest first.
pub fn joined(mountain: Mountain, passage: Passage, start: Spot) -> List<Spot> {
  claim result.size > 0 and result[0] == start

  // Nothing is joined by a corner, or through rock.
  claim is_chained(mountain, passage, result)

  // Nothing that does share an edge is left out.
  claim every spot in result { has_neighbors(mountain, passage, result, spot) }

  var found: List<Spot> = [start], visited = 0
  while visited < found.size {
    visit(mountain, passage, edit found, visited)
    visited += 1
  }

  found
}

fn visit(mountain: Mountain, passage: Passage, edit found: List<Spot>, index: Int) {
  proved require 0 <= index < found.size and is_chained(mountain, passage, found)
  claim is_chained(mountain, passage, found) and begins_with(found, old found)
  claim has_neighbors(mountain, passage, found, found[index])

  (column, row) = (found[index].column, found[index].row)
  add(mountain, passage, edit found, Spot { column: column - 1, row })
  add(mountain, passage, edit found, Spot { column: column + 1, row })
  add(mountain, passage, edit found, Spot { column, row: row - 1 })
  add(mountain, passage, edit found, Spot { column, row: row + 1 })
}

fn add(mountain: Mountain, passage: Passage, edit found: List<Spot>, spot: Spot) {
  if is_open(mountain, passage, spot) and not found.has(spot) { found.push(spot) }
}

// Returns a shortest way through the tunnels, including both ends, or none if there's no way.
pub fn route(mountain: Mountain, from: Spot, to: Spot) -> List<Spot>? {
  nearest_first = joined(mountain, :tunnel, to)
  if not nearest_first.has(from) { return none }
  var steps: List<Spot> = [from], here = from
  while here != to {
    here = try nearest_first.first_where(spot => shares_edge(spot, here))
    steps.push(here)
  }

  steps
}

spec fn is_beside(a: Spot, b: Spot) -> Bool {
  (a.row == b.row and (a.column == b.column - 1 or a.column == b.column + 1))
    or (a.column == b.column and (a.row == b.row - 1 or a.row == b.row + 1))
}

pub spec fn is_chained(mountain: Mountain, passage: Passage, spots: [Spot]) -> Bool {
  every later in 1..spots.size {
    is_open(mountain, passage, spots[later])
      and any earlier in 0..later { is_beside(spots[earlier], spots[later]) }
  }
}

pub spec fn has_neighbors(mountain: Mountain, passage: Passage, spots: [Spot], spot: Spot) -> Bool {
  every next: Spot {
    if is_beside(spot, next) and is_open(mountain, passage, next) { spots.has(next) }
  }
}

spec fn begins_with(spots: [Spot], first: [Spot]) -> Bool {
  first.size <= spots.size and every i, spot in first { spots[i] == spot }
}
