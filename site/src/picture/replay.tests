import ../rules/cell { Spot }
import ../rules/levels

fn opening_of(mountain: Int) -> Replay {
  level = levels.all[mountain - 1]
  Replay { before: level.start, day: level.start.play(level.opening) }
}

fn boulder_spot(elapsed: Duration) -> Spot {
  layout.spot_at(opening_of(1).scene(elapsed).boulders()[0].1)
}

test "the boulder rides up with the ground, and then rolls a column at a time" {
  expect boulder_spot(0ms) == Spot { column: 13, row: 9 }
  expect boulder_spot(700ms) == Spot { column: 13, row: 10 }
  expect boulder_spot(1400ms) == Spot { column: 13, row: 11 }
  expect boulder_spot(1570ms) == Spot { column: 14, row: 10 }
  expect boulder_spot(1740ms) == Spot { column: 15, row: 8 }
}

test "the skyline doesn't jump when the swelling ends" {
  (last, next) = (opening_of(1).scene(1399ms).skyline(), opening_of(1).scene(1400ms).skyline())
  for column, top in last { expect (top.y - next[column].y).abs() < 0.1 }
}

test "as the swelling ends, every tunnel and vein has been carried to where the day leaves it" {
  events = opening_of(each(1..=12))
  scene = events.scene(1399ms)
  carried = events.before.mountain
    .spots(feature => feature != :solid)
    .map(spot => layout.spot_at(scene.center_of(spot)))
  expect carried == events.day.game.mountain.spots(feature => feature != :solid)
}

test "the cell that a lens goes in at rises, and the one under it stays" {
  scene = opening_of(1).scene(1399ms)
  rows = [0, 1].map(row => layout.spot_at(scene.center_of(Spot { column: 12, row })).row)
  expect rows == [0, 4]
}

test "two boulders roll one after the other, the lower first" {
  events = opening_of(3)
  for (steps, columns) in [(0, [8, 9]), (2, [8, 11]), (3, [8, 12]), (4, [9, 12]), (7, [12, 12])] {
    placed = events.scene(swelling_time + step_time * steps).boulders()
    expect placed.sorted_by(it => it.0.id).map(it => layout.spot_at(it.1).column) == columns
  }
}
