import random

test "the land has a level meadow with the door in it, and rises well above both edges" (
  seed: u32,
) {
  var rng = random.new(seed)
  side = each(Side.left, :right)
  land = Land.random(edit rng, side) else return
  expect land.heights.size == 24 and land.ground.size == 24
  expect land.ground[if side == :left { 0 } else { 23 }] == :meadow
  for column in land.door - 1..=land.door + 1 {
    expect land.ground[column] == :meadow and land.heights[column] == land.heights[land.door]
  }

  expect land.heights.all(height => 5 <= height <= 12)
  expect land.heights.any(height => height >= max(land.heights[0], land.heights[23]) + 4)
}

test is_dip {
  [3, 2, 3], 1 => true
  [3, 2, 2], 1 => false
  [2, 2, 3], 1 => false
  [2, 3, 3], 0 => false
  [3, 3, 2], 2 => false
}
