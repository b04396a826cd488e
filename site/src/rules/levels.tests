import ./boulders
import ./solver

test "every level fills the picture, and begins at rest and unsolved" {
  start = all[each(0..all.size)].start
  expect start.mountain.width() == 24 and start.ground.size == 24
  expect start.outcome() == :playing
  var piles = start.piles
  expect boulders.settle(start.mountain.heights(), edit piles).is_empty()
}

// The rules go by the first den and the first source, and the picture tells boulders by their ids.
test "every level has one den and one door, a source only for gentians, and a clear meadow" {
  start = all[each(0..all.size)].start
  expect start.mountain.spots(feature => feature == :den).size == 1
  expect start.mountain.spots(feature => feature == :door).size == 1
  sources = start.mountain.spots(feature => feature == :source)
  expect sources.size == if start.ground.has(:flowers) { 1 } else { 0 }
  expect start.ground.has(:meadow)
  for column, pile in start.piles { expect pile.is_empty() or start.ground[column] != :meadow }
  ids = start.piles.flat_map(pile => pile.map(boulder => boulder.id))
  expect Set.of(ids).size == ids.size
}

// Progress is saved by name.
expect Set.of(all.map(level => level.name)).size == 12

test "every level can be won from its opening" {
  level = all[each(0..all.size)]
  expect solver.solve(level.start.play(level.opening).game) is not none
}
