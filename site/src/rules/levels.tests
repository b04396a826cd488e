import ./boulders
import ./solver

test "every level fills the picture, and begins at rest and unsolved" {
  start = all[each(0..all.size)].start
  expect start.mountain.width() == 24 and start.ground.size == 24
  expect start.outcome() == :playing
  var piles = start.piles
  expect boulders.settle(start.mountain.heights(), edit piles).is_empty()
}

test "every level can be won from its opening" {
  level = all[each(0..all.size)]
  expect solver.solve(level.start.play(level.opening).game) is not none
}
