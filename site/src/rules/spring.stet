// Where a mountain's water comes up, and where it runs.
import ./cell { Spot }
import ./mountain { Mountain }
import ./passages

// `vein` has the cells that the source fills. The water leaves them at `outlet`, rises straight to
// the surface, and covers the columns from `first_wet` to `last_wet`.
pub data Spring { vein: List<Spot>, outlet: Spot, first_wet: Int, last_wet: Int }

pub fn Spring.wets(self, column: Int) -> Bool { @first_wet <= column <= @last_wet }

// Returns none for a mountain that has no source.
pub fn find(mountain: Mountain) -> Spring? {
  source = try mountain.spots(feature => feature == :source).first()
  flow(passages.joined(mountain, :vein, source), mountain.heights())
}

// The water comes up where the ground over its vein is lowest, and nearest the source if that's a
// tie. From there it runs both ways, until the ground rises.
fn flow(take vein: List<Spot>, heights: [Int]) -> Spring {
  require every spot in vein { 0 <= spot.column < heights.size }
  claim result.vein.has(result.outlet)
  claim 0 <= result.first_wet <= result.outlet.column <= result.last_wet < heights.size
  claim every spot in result.vein { heights[result.outlet.column] <= heights[spot.column] }

  // It never runs uphill, and only a rise or the picture's edge stops it.
  claim every column in result.first_wet..result.outlet.column {
    heights[column] <= heights[column + 1]
  }

  claim every column in result.outlet.column..result.last_wet {
    heights[column] >= heights[column + 1]
  }

  claim result.first_wet == 0 or heights[result.first_wet - 1] > heights[result.first_wet]
  claim result.last_wet == heights.size - 1
    or heights[result.last_wet + 1] > heights[result.last_wet]

  outlet = vein.min_by(spot => heights[spot.column]) else panic("a vein includes its source")
  var first = outlet.column, last = outlet.column
  while first > 0 and heights[first - 1] <= heights[first] { first -= 1 }
  while last < heights.size - 1 and heights[last + 1] <= heights[last] { last += 1 }
  Spring { vein, outlet, first_wet: first, last_wet: last }
}
