// The lie of a wild mountain's land: a level meadow at one edge, a peak or two, and some dips.
import random { Rng }
import ../boulders { Side }
import ../game { Ground }

pub const width = 24

// The door is this many columns from the picture's edge.
const door_margin = 2

// `inward` is the step that leads from the door into the mountain.
pub data Land { heights: List<Int>, ground: List<Ground>, door: Int, inward: Int }

// Returns none if chance made something that doesn't look like a mountain.
pub fn Land.random(edit rng: Rng, meadow: Side) -> Land? {
  meadow_width = rng.between(4, 5)
  heights = skyline(edit rng, meadow_width)
  if not is_natural(heights) { return none }
  ground =
    List.filled_by(width, column => if column < meadow_width { Ground.meadow } else { :bare })
  match meadow {
    :left => Land { heights, ground, door: door_margin, inward: 1 }
    :right => Land {
      heights: heights.reversed(),
      ground: ground.reversed(),
      door: width - 1 - door_margin,
      inward: -1,
    }
  }
}

// The meadow is on the left here.
fn skyline(edit rng: Rng, meadow_width: Int) -> List<Int> {
  var heights = List.filled(meadow_width, rng.between(5, 7))
  summit = rng.between(10, 12)
  if rng.below(2) == 0 {
    slope_to(edit rng, edit heights, rng.between(10, 16), summit)
  } else {
    lesser = summit - rng.below(3)
    (first, second) = if rng.below(2) == 0 { (summit, lesser) } else { (lesser, summit) }
    slope_to(edit rng, edit heights, rng.between(8, 11), first)
    slope_to(edit rng, edit heights, heights.size + rng.between(1, 2), lesser - rng.between(1, 2))
    slope_to(edit rng, edit heights, heights.size + rng.between(1, 2), second)
  }

  // The last peak has a level top, and the far foot is level too.
  heights.grow_by(rng.below(3), heights[heights.size - 1])
  slope_to(edit rng, edit heights, rng.between(max(heights.size, 21), width - 1), rng.between(5, 7))
  heights.grow_by(width - heights.size, heights[heights.size - 1])

  // A third of the dips are deep enough for two boulders.
  for _ in 0..rng.between(1, 2) {
    column = rng.between(meadow_width + 2, width - 4)
    depth = if rng.below(3) == 0 { 2 } else { 1 }
    heights[column] = min(heights[column - 1], heights[column + 1]) - depth
  }

  heights
}

// Adds columns up to `last`, which has this height. The climb is shared out among them, and chance
// decides which get the odd cells.
fn slope_to(edit rng: Rng, edit heights: List<Int>, last: Int, height: Int) {
  (count, climb) = (last + 1 - heights.size, height - heights[heights.size - 1])
  var steps = List.filled_by(count, index => climb * (index + 1) / count - climb * index / count)
  rng.shuffle(edit steps)
  for step in steps { heights.push(heights[heights.size - 1] + step) }
}

// As on the twelve mountains, no step is over two cells, and the top is well above both edges. No
// lone column stands up like a post, and no dip is cut down to the deep rock.
fn is_natural(heights: [Int]) -> Bool {
  for column in 1..width {
    (before, here) = (heights[column - 1], heights[column])
    after = heights.get(column + 1) else here
    if (here - before).abs() > 2 or here > max(before, after) + 1 or here < 5 { return false }
  }

  heights.any(height => height >= max(heights[0], heights[width - 1]) + 4)
}

// The ground rises on both sides of a dip.
pub fn is_dip(heights: [Int], column: Int) -> Bool {
  0 < column < heights.size - 1 and heights[column] < min(heights[column - 1], heights[column + 1])
}
