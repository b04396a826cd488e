// What lies inside a wild mountain. Its passages are laid out whole, as they'll be once the plan
// has been carried out, and are then sunk by the sags.
import random { Rng }
import ../cell { Cell, Feature, Spot }
import ../mountain { Mountain }
import ../sketch { stratum }
import ./land { Land, width }
import ./plan { Stroke }

// A tunnel leaves this many rows beneath it for magma, and as many above it for a roof.
const margin = 2

// `sags` says how far each column's passages have sunk.
pub type Dig { pub readonly mountain: Mountain, sags: List<Int> }

// Digs a tunnel from the door, through every sag, to the den. Returns none if there's no room.
pub fn Dig.new(edit rng: Rng, land: Land, strokes: [Stroke]) -> Dig? {
  columns =
    land.heights.map(height => List.filled_by(height, row => Cell { rock: stratum(row, height) }))
  var dig = Dig { mountain: Mountain { columns }, sags: plan.sags(strokes) }
  farthest = try strokes
    .filter(stroke => stroke.is_deep)
    .map(stroke => (stroke.column - land.door).abs())
    .max()
  length = min(farthest + rng.between(2, 6), width - 4)
  door = Spot { column: land.door, row: land.heights[land.door] - 1 }
  way = try dig.wander(edit rng, door, land.inward, length)
  dig.carve(way, :tunnel)
  dig.carve([door], :door)
  dig.carve([way[way.size - 1]], :den)
  dig
}

// Returns a way from `from` that crosses `length` columns, in level stretches with shafts between.
// A stretch never ends inside a sag, so that the player can read a lens's shape from it.
fn Dig.wander(self, edit rng: Rng, from: Spot, step: Int, length: Int) -> List<Spot>? {
  var way: List<Spot> = [from], here = from, left = length
  while left > 0 {
    var reach = min(rng.between(3, 6), left)
    while reach < left and @sags[here.column + step * reach] > 0 { reach += 1 }
    rows = List
      .filled_by(5, index => here.row - 2 + index)
      .filter(row => @has_room(here.column, here.column + step * reach, row))
    row = try rng.choice(rows)
    way.extend(stretch(here, row, step * reach))
    here = way[way.size - 1]
    left -= reach
  }

  way
}

// The cells that follow `from`, straight up or down to the row, and then across.
fn stretch(from: Spot, row: Int, across: Int) -> List<Spot> {
  List.filled_by((row - from.row).abs(), index => Spot {
    ..from,
    row: from.row + (index + 1) * (row - from.row).clamp(-1, 1),
  })
    + List.filled_by(across.abs(), index => Spot {
      column: from.column + (index + 1) * across.clamp(-1, 1),
      row,
    })
}

// True if a level passage between the two columns stays well inside the rock when it has sunk.
fn Dig.has_room(self, from: Int, to: Int, row: Int) -> Bool {
  for column in min(from, to)..=max(from, to) {
    if not (0 < column < width - 1) { return false }
    if not (margin <= row - @sags[column] < @mountain.columns[column].size - margin) {
      return false
    }
  }

  true
}

fn Dig.carve(edit self, spots: [Spot], feature: Feature) {
  for spot in spots {
    @mountain.columns[spot.column][spot.row - @sags[spot.column]].feature = feature
  }
}
