expect path([1, 4, 5, 3, 3, 0], 2, :left) == [2, 3]
expect path([0, 2, 3, 2, 1], 2, :left) == [2, 1, 0]
expect path([0, 2, 3, 2, 1], 2, :right) == [2, 3, 4]
expect path([3, 3, 3], 1, :right) == [1]
expect path([7], 0, :left) == [0]

fn piles_at(width: Int, columns: [Int]) -> Piles {
  var piles: Piles = List.filled(width, List<Boulder>())
  for id, column in columns { piles[column].push(Boulder { id, arrow: :right }) }
  piles
}

fn routes(rolls: [Roll]) -> List<(Int, List<Int>)> {
  rolls.map(roll => (roll.boulder.id, roll.path.map(spot => spot.column)))
}

test "the lower boulder goes first, and the next rolls over it" {
  var piles = piles_at(5, [0, 1])
  rolls = settle([5, 4, 2, 2, 1], edit piles)
  expect routes(rolls) == [(1, [1, 2]), (0, [0, 1, 2, 3, 4])]
  expect rolls[1].path.map(spot => spot.row) == [5, 4, 3, 2, 1]
}

test "a boulder that fills a hollow stops the one behind it" {
  var piles = piles_at(4, [0, 2])
  expect routes(settle([3, 2, 1, 2], edit piles)) == [(0, [0, 1])]
}

test "boulders stack in a deep pit, the left one first when they start level" {
  var piles = piles_at(3, [2, 0])
  _ = settle([5, 1, 5], edit piles)
  expect piles[1].map(boulder => boulder.id) == [1, 0]
}

type Height = Int where 0 <= it <= 15
type Column = Int where 0 <= it < 8

test "every boulder ends where its rolls lead" (ground: [Height; 8], starts: List<Column>) {
  var piles = piles_at(8, starts.map(start => Int(start)))
  var columns = starts.map(start => Int(start))
  for roll in settle(ground.map(height => Int(height)), edit piles) {
    expect roll.path.size > 1 and roll.path[0].column == columns[roll.boulder.id]
    columns[roll.boulder.id] = roll.path[roll.path.size - 1].column
  }

  for id, column in columns { expect piles[column].any(boulder => boulder.id == id) }
}
