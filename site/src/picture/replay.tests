import ../rules/cell { Spot }
import ../rules/levels

fn first_win() -> Replay {
  level = levels.all[0]
  Replay { before: level.start, day: level.start.play(level.opening) }
}

fn boulder_spot(elapsed: Duration) -> Spot {
  layout.spot_at(first_win().scene(elapsed).boulders()[0].1)
}

test "the boulder rides up with the ground, and then rolls a column at a time" {
  expect boulder_spot(0ms) == Spot { column: 13, row: 9 }
  expect boulder_spot(700ms) == Spot { column: 13, row: 10 }
  expect boulder_spot(1400ms) == Spot { column: 13, row: 11 }
  expect boulder_spot(1570ms) == Spot { column: 14, row: 10 }
  expect boulder_spot(1740ms) == Spot { column: 15, row: 8 }
}

test "the skyline doesn't jump when the swelling ends" {
  (last, next) = (first_win().scene(1399ms).skyline(), first_win().scene(1400ms).skyline())
  for column, top in last { expect (top.y - next[column].y).abs() < 0.1 }
}
