// Where a mountain's water comes up, and where it runs.
import ./cell { Spot }
import ./mountain { Mountain, is_first }
import ./passages

// `vein` has the cells that the source fills, beginning with the source. The water leaves them at
// `outlet`, rises straight to the surface, and covers the columns from `first_wet` to `last_wet`.
pub data Spring { vein: List<Spot>, outlet: Spot, first_wet: Int, last_wet: Int }

pub fn Spring.wets(self, column: Int) -> Bool { @first_wet <= column <= @last_wet }

// Returns none for a mountain that has no source.
pub fn find(mountain: Mountain) -> Spring? {
  claim (result is none) == every spot: Spot { mountain.feature(spot.column, spot.row) != :source }
  claim if result is some(water) {
    is_fed(mountain, water.vein)
      and is_outlet(mountain.heights(), water.vein, water.outlet)
      and is_stream(mountain.heights(), water)
  }

  source = try mountain.spots(feature => feature == :source).first()
  flow(passages.joined(mountain, :vein, source), mountain.heights())
}

fn flow(take vein: List<Spot>, heights: [Int]) -> Spring {
  require every spot in vein { 0 <= spot.column < heights.size }
  claim result.vein == vein and is_outlet(heights, vein, result.outlet)
  claim is_stream(heights, result)

  outlet = vein.min_by(
    spot => (heights[spot.column], (spot.column - vein[0].column).abs(), spot.column)
  ) else panic("a vein includes its source")
  var first = outlet.column, last = outlet.column
  while first > 0 and heights[first - 1] <= heights[first] { first -= 1 }
  while last < heights.size - 1 and heights[last + 1] <= heights[last] { last += 1 }
  Spring { vein, outlet, first_wet: first, last_wet: last }
}

// The water fills all that's joined to a source, and nothing else.
spec fn is_fed(mountain: Mountain, vein: [Spot]) -> Bool {
  source = vein.first() else return false
  is_first(mountain, :source, source) and vein == passages.joined(mountain, :vein, source)
}

// It comes up where the ground over its vein is lowest. Of equally low places it takes the one
// that's fewest columns from the source, and if two are as near, the left one.
spec fn is_outlet(heights: [Int], vein: [Spot], outlet: Spot) -> Bool {
  (every spot in vein { 0 <= spot.column < heights.size })
    and vein.has(outlet)
    and every spot in vein {
      (here, there) = (heights[outlet.column], heights[spot.column])
      (near, far) = (columns_apart(outlet, vein[0]), columns_apart(spot, vein[0]))
      here < there
        or (here == there and (near < far or (near == far and outlet.column <= spot.column)))
    }
}

spec fn columns_apart(a: Spot, b: Spot) -> Int { max(a.column - b.column, b.column - a.column) }

// It runs both ways and never uphill, and only a rise or the picture's edge stops it.
spec fn is_stream(heights: [Int], water: Spring) -> Bool {
  (first, mouth, last) = (water.first_wet, water.outlet.column, water.last_wet)
  0 <= first <= mouth <= last < heights.size
    and (every column in first..mouth { heights[column] <= heights[column + 1] })
    and (every column in mouth..last { heights[column] >= heights[column + 1] })
    and (first == 0 or heights[first - 1] > heights[first])
    and (last == heights.size - 1 or heights[last + 1] > heights[last])
}
