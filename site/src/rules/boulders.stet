// How boulders roll. A boulder is one cell tall, so the next one treats its top as ground.
import ./cell { Spot }

pub table Side | step: Int {
  left         | -1
  right        | 1
}

pub data Boulder { id: Int, arrow: Side }

// The path begins where the boulder stood, and ends where it stopped.
pub data Roll { boulder: Boulder, path: List<Spot> }

// The boulders that stand on each column, from the bottom up.
pub type Piles = List<List<Boulder>>

// How far down it is to the next column. The picture's edges are walls.
fn drop(tops: [Int], column: Int, side: Side) -> Int {
  next = column + side.step
  if 0 <= next < tops.size { tops[column] - tops[next] } else { 0 }
}

// Returns the column that a boulder steps to, or none if it's at rest.
pub fn next_column(tops: [Int], column: Int, arrow: Side) -> Int? {
  require 0 <= column < tops.size
  claim (result is none) == is_at_rest(tops, column)
  claim if result is some(next) { is_steepest_step(tops, arrow, column, next) }

  (left, right) = (drop(tops, column, :left), drop(tops, column, :right))
  if max(left, right) <= 0 { return none }
  side: Side = if left > right { :left } else if right > left { :right } else { arrow }
  column + side.step
}

// Returns the columns that a boulder passes over, from the one where it starts.
pub fn path(tops: [Int], start: Int, arrow: Side) -> List<Int> {
  require 0 <= start < tops.size
  claim result.size > 0 and result[0] == start
  claim every i in 1..result.size { is_steepest_step(tops, arrow, result[i - 1], result[i]) }
  claim is_at_rest(tops, result[result.size - 1])

  var columns: List<Int> = [start], column = start
  while next_column(tops, column, arrow) is some(next) {
    invariant columns.size > 0 and columns[columns.size - 1] == column

    columns.push(next)
    column = next
  }

  columns
}

// Rolls the boulders one at a time, until none of them can move.
pub fn settle(ground: [Int], edit piles: Piles) -> List<Roll> {
  require piles.size == ground.size
  claim piles.size == ground.size
  claim piles.sum(pile => pile.size) == (old piles).sum(pile => pile.size)

  // Each roll obeys the rules, on the piles that the rolls before it have left.
  claim are_lawful(ground, old piles, result)

  // Each boulder ends where its rolls lead, and the others stay where they were.
  claim piles == after_rolls(old piles, result)

  // No boulder is lost or doubled, and none has its arrow turned.
  claim every boulder: Boulder { copies(piles, boulder) == copies(old piles, boulder) }

  // No boulder is left above a drop.
  claim is_settled(ground, piles)

  var rolls = List<Roll>()
  while first_to_roll(ground, piles) is some(start) {
    invariant are_lawful(ground, old piles, rolls) and piles == after_rolls(old piles, rolls)

    rolls.push(roll_from(ground, edit piles, start))
  }

  rolls
}

fn roll_from(ground: [Int], edit piles: Piles, start: Int) -> Roll {
  proved require is_next_to_roll(ground, piles, start)
  claim is_lawful(ground, old piles, result)
  claim piles == after_roll(old piles, result)
  claim piles.size == ground.size
  claim piles.sum(pile => pile.size) == (old piles).sum(pile => pile.size)
  claim every boulder: Boulder { copies(piles, boulder) == copies(old piles, boulder) }

  boulder = piles[start].pop() else panic("only a column with a boulder can be first to roll")
  tops = tops_of(ground, piles)
  columns = path(tops, start, boulder.arrow)
  piles[columns[columns.size - 1]].push(boulder)
  Roll { boulder, path: columns.map(column => Spot { column, row: tops[column] }) }
}

fn tops_of(ground: [Int], piles: Piles) -> List<Int> {
  List.filled_by(ground.size, column => ground[column] + piles[column].size)
}

// The lowest loose boulder goes first, so that it's out of the way of those behind it.
fn first_to_roll(ground: [Int], piles: Piles) -> Int? {
  proved require piles.size == ground.size
  claim if result is some(column) { is_next_to_roll(ground, piles, column) }
  claim if result is none { is_settled(ground, piles) }

  tops = tops_of(ground, piles)
  loose = List
    .filled_by(tops.size, column => column)
    .filter(column => piles[column].size > 0 and is_loose(tops, column))
  loose.min_by(column => tops[column])
}

// Here the column's top includes the boulder itself.
fn is_loose(tops: [Int], column: Int) -> Bool {
  max(drop(tops, column, :left), drop(tops, column, :right)) > 1
}

spec fn is_at_rest(tops: [Int], column: Int) -> Bool {
  0 <= column < tops.size
    and (column == 0 or tops[column - 1] >= tops[column])
    and (column == tops.size - 1 or tops[column + 1] >= tops[column])
}

spec fn is_steepest_step(tops: [Int], arrow: Side, from: Int, to: Int) -> Bool {
  other = 2 * from - to
  0 <= from < tops.size
    and 0 <= to < tops.size
    and (to == from - 1 or to == from + 1)
    and tops[to] < tops[from]
    and (other < 0
      or other >= tops.size
      or tops[to] < tops[other]
      or (tops[to] == tops[other] and (to < from) == (arrow == :left)))
}

pub spec fn is_settled(ground: [Int], piles: Piles) -> Bool {
  every column, pile in piles {
    every next, other in piles {
      if pile.size > 0 and (next == column - 1 or next == column + 1) {
        ground[next] + other.size >= ground[column] + pile.size - 1
      }
    }
  }
}

pub spec fn copies(piles: Piles, boulder: Boulder) -> Int {
  piles.sum(pile => pile.count(it => it == boulder))
}

pub spec fn are_lawful(ground: [Int], piles: [[Boulder]], rolls: [Roll]) -> Bool {
  last = rolls.last() else return true
  earlier = rolls[..rolls.size - 1]
  are_lawful(ground, piles, earlier) and is_lawful(ground, after_rolls(piles, earlier), last)
}

pub spec fn after_rolls(piles: [[Boulder]], rolls: [Roll]) -> [[Boulder]] {
  last = rolls.last() else return piles
  after_roll(after_rolls(piles, rolls[..rolls.size - 1]), last)
}

// Moves the boulder from the top of its first column to the top of its last.
spec fn after_roll(piles: [[Boulder]], roll: Roll) -> [[Boulder]] {
  (from, to) = (roll.path.first()?.column else -1, roll.path.last()?.column else -1)
  if not (0 <= from < piles.size and 0 <= to < piles.size) { return piles }
  rest = without_top(piles, from)
  rest.with_item_at(to, rest[to] + [roll.boulder])
}

spec fn without_top(piles: [[Boulder]], column: Int) -> [[Boulder]] {
  piles.with_item_at(column, piles[column][..max(piles[column].size - 1, 0)])
}

// It's this boulder's turn. It goes down over the ground and the other boulders by its own arrow.
spec fn is_lawful(ground: [Int], piles: [[Boulder]], roll: Roll) -> Bool {
  path = roll.path
  path.size > 1
    and is_next_to_roll(ground, piles, path[0].column)
    and piles[path[0].column].last() == roll.boulder
    and is_descent(surface(ground, without_top(piles, path[0].column)), roll.boulder.arrow, path)
}

spec fn surface(ground: [Int], piles: [[Boulder]]) -> [Int] {
  range_list(0, ground.size).map(column => ground[column] + piles[column].size)
}

spec fn is_descent(tops: [Int], arrow: Side, path: [Spot]) -> Bool {
  is_at_rest(tops, path[path.size - 1].column)
    and (every spot in path {
      0 <= spot.column < tops.size and spot.row == tops[spot.column]
    })
    and every i in 1..path.size {
      is_steepest_step(tops, arrow, path[i - 1].column, path[i].column)
    }
}

spec fn top(ground: [Int], piles: [[Boulder]], column: Int) -> Int {
  ground[column] + piles[column].size
}

spec fn can_roll(ground: [Int], piles: [[Boulder]], column: Int) -> Bool {
  if piles.size != ground.size or not (0 <= column < piles.size) { return false }
  if piles[column].size == 0 { return false }
  foot = top(ground, piles, column) - 1
  (column > 0 and top(ground, piles, column - 1) < foot)
    or (column < ground.size - 1 and top(ground, piles, column + 1) < foot)
}

// Of the boulders that can roll, the lowest goes first, or the leftmost of equals.
spec fn is_next_to_roll(ground: [Int], piles: [[Boulder]], column: Int) -> Bool {
  can_roll(ground, piles, column) and every other in 0..ground.size {
    if can_roll(ground, piles, other) {
      top(ground, piles, column) < top(ground, piles, other)
        or (top(ground, piles, column) == top(ground, piles, other) and column <= other)
    }
  }
}
