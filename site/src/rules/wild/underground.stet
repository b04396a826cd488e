// What lies inside a wild mountain. Its passages are laid out whole, as they'll be once the plan
// has been carried out, and are then sunk by the sags.
import random { Rng }
import ../cell { Cell, Feature, Spot }
import ../mountain { Mountain }
import ../passages { shares_edge }
import ../sketch { stratum }
import ./land { Land, width }
import ./plan { Stroke }

// A tunnel leaves this many rows beneath it for magma, and as many above it for a roof.
const margin = 2

// `sags` says how far each column's passages have sunk.
pub type Dig { pub readonly mountain: Mountain, sags: List<Int> }

// Digs a tunnel from the door, through every sag, to the den. A pup or a larder gets a side
// passage. Like the methods below, it returns none if there's no space.
pub fn Dig.new(edit rng: Rng, land: Land, strokes: [Stroke], room: Feature?) -> Dig? {
  columns =
    land.heights.map(height => List.filled_by(height, row => Cell { rock: stratum(row, height) }))
  var dig = Dig { mountain: Mountain { columns }, sags: plan.sags(strokes) }
  farthest = try strokes
    .filter(stroke => stroke.is_deep)
    .map(stroke => (stroke.column - land.door).abs())
    .max()
  length = min(farthest + rng.between(2, 6), width - 4)
  door = Spot { column: land.door, row: land.heights[land.door] - 1 }
  way = try dig.wander(edit rng, door, land.inward, length)
  dig.carve(way, :tunnel)
  dig.carve([door], :door)
  var ends: List<Spot> = [way[way.size - 1]]
  if room is some(feature) {
    side_way = try rng.choice(dig.side_ways(way))
    dig.carve(side_way, :tunnel)
    ends.push(side_way[side_way.size - 1])
    rng.shuffle(edit ends)
    dig.carve([ends[1]], feature)
  }

  dig.carve([ends[0]], :den)
  dig
}

// Each leaves the way by a short shaft, runs level, and doesn't touch the way again.
fn Dig.side_ways(self, way: [Spot]) -> List<List<Spot>> {
  var found = List<List<Spot>>()
  for from in way[way.size / 3..] {
    for row in [from.row - 2, from.row + 2] {
      for across in [-4, -2, 2, 4] {
        if not @has_room(from.column, from.column + across, row) { continue }
        spots = stretch(from, row, across)
        if not spots[1..].any(spot => way.any(other => shares_edge(spot, other))) {
          found.push(spots)
        }
      }
    }
  }

  found
}

// Lays a vein of water that crosses no tunnel, with its source anywhere along it.
pub fn Dig.with_vein(self, edit rng: Rng) -> Dig? {
  (first, length) = (rng.between(1, width - 6), rng.between(5, 10))
  row = rng.between(margin, 9)
  if not @has_room(first, first + length - 1, row) { return none }
  vein = List.filled_by(length, index => Spot { column: first + index, row })
  if vein.any(spot => @mountain.feature(spot.column, row - @sags[spot.column]) != :solid) {
    return none
  }

  var dig = self
  dig.carve(vein, :vein)
  dig.carve([vein[rng.below(length)]], :source)
  dig
}

// Hardens a dome of rock, four cells wide and two high, if it's buried and nothing runs through it.
pub fn Dig.with_granite(take self, corner: Spot) -> Dig? {
  var dig = self
  for (across, up) in [(0, 0), (1, 0), (2, 0), (3, 0), (1, 1), (2, 1)] {
    (column, row) = (corner.column + across, corner.row + up)
    cell = try @mountain.cell(column, row)
    if cell.feature != :solid or cell.rock == :soil { return none }
    dig.mountain.columns[column][row].rock = :granite
  }

  dig
}

// Returns a way from `from` that crosses `length` columns, in level stretches with shafts between.
// A stretch never ends inside a sag, so that the player can read a lens's shape from it.
fn Dig.wander(self, edit rng: Rng, from: Spot, step: Int, length: Int) -> List<Spot>? {
  var way: List<Spot> = [from], here = from, left = length
  while left > 0 {
    var reach = min(rng.between(3, 6), left)
    while reach < left and @sags[here.column + step * reach] > 0 { reach += 1 }
    rows = List
      .filled_by(5, index => here.row - 2 + index)
      .filter(row => @has_room(here.column, here.column + step * reach, row))
    row = try rng.choice(rows)
    way.extend(stretch(here, row, step * reach))
    here = way[way.size - 1]
    left -= reach
  }

  way
}

// The cells that follow `from`, straight up or down to the row, and then across.
fn stretch(from: Spot, row: Int, across: Int) -> List<Spot> {
  List.filled_by((row - from.row).abs(), index => Spot {
    ..from,
    row: from.row + (index + 1) * (row - from.row).clamp(-1, 1),
  })
    + List.filled_by(across.abs(), index => Spot {
      column: from.column + (index + 1) * across.clamp(-1, 1),
      row,
    })
}

// True if a level passage between the two columns stays well inside the rock when it has sunk.
fn Dig.has_room(self, from: Int, to: Int, row: Int) -> Bool {
  for column in min(from, to)..=max(from, to) {
    if not (0 < column < width - 1) { return false }
    if not (margin <= row - @sags[column] < @mountain.columns[column].size - margin) {
      return false
    }
  }

  true
}

fn Dig.carve(edit self, spots: [Spot], feature: Feature) {
  for spot in spots {
    @mountain.columns[spot.column][spot.row - @sags[spot.column]].feature = feature
  }
}
