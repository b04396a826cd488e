// How boulders roll. A boulder is one cell tall, so the next one treats its top as ground.
import ./cell { Spot }

pub table Side | step: Int {
  left         | -1
  right        | 1
}

pub data Boulder { id: Int, arrow: Side }

// The path begins where the boulder stood, and ends where it stopped.
pub data Roll { boulder: Boulder, path: List<Spot> }

// The boulders that stand on each column, from the bottom up.
pub type Piles = List<List<Boulder>>

// How far down it is to the next column. The picture's edges are walls.
fn drop(tops: [Int], column: Int, side: Side) -> Int {
  next = column + side.step
  if 0 <= next < tops.size { tops[column] - tops[next] } else { 0 }
}

// Returns the column that a boulder steps to, or none if it's at rest.
pub fn next_column(tops: [Int], column: Int, arrow: Side) -> Int? {
  require 0 <= column < tops.size
  claim (result is none) == is_at_rest(tops, column)
  claim if result is some(next) { is_steepest_step(tops, arrow, column, next) }

  (left, right) = (drop(tops, column, :left), drop(tops, column, :right))
  if max(left, right) <= 0 { return none }
  side: Side = if left > right { :left } else if right > left { :right } else { arrow }
  column + side.step
}

// Returns the columns that a boulder passes over, from the one where it starts.
pub fn path(tops: [Int], start: Int, arrow: Side) -> List<Int> {
  require 0 <= start < tops.size
  claim result.size > 0 and result[0] == start
  claim every i in 1..result.size { is_steepest_step(tops, arrow, result[i - 1], result[i]) }
  claim is_at_rest(tops, result[result.size - 1])

  var columns: List<Int> = [start], column = start
  while next_column(tops, column, arrow) is some(next) {
    invariant columns.size > 0 and columns[columns.size - 1] == column

    columns.push(next)
    column = next
  }

  columns
}

// Rolls the boulders one at a time, until none of them can move.
pub fn settle(ground: [Int], edit piles: Piles) -> List<Roll> {
  require piles.size == ground.size
  claim piles.size == ground.size
  claim piles.sum(pile => pile.size) == (old piles).sum(pile => pile.size)

  // No boulder is left above a drop.
  claim every column, pile in piles {
    every next, other in piles {
      if pile.size > 0 and (next == column - 1 or next == column + 1) {
        ground[next] + other.size >= ground[column] + pile.size - 1
      }
    }
  }

  var rolls = List<Roll>()
  while first_to_roll(ground, piles) is some(start) {
    boulder = piles[start].pop() else panic("only a column with a boulder can be first to roll")
    tops = tops_of(ground, piles)
    columns = path(tops, start, boulder.arrow)
    piles[columns[columns.size - 1]].push(boulder)
    rolls.push(Roll { boulder, path: columns.map(column => Spot { column, row: tops[column] }) })
  }

  rolls
}

fn tops_of(ground: [Int], piles: Piles) -> List<Int> {
  List.filled_by(ground.size, column => ground[column] + piles[column].size)
}

// The lowest loose boulder goes first, so that it's out of the way of those behind it.
fn first_to_roll(ground: [Int], piles: Piles) -> Int? {
  tops = tops_of(ground, piles)
  loose = List
    .filled_by(tops.size, column => column)
    .filter(column => piles[column].size > 0 and is_loose(tops, column))
  loose.min_by(column => tops[column])
}

// Here the column's top includes the boulder itself.
fn is_loose(tops: [Int], column: Int) -> Bool {
  max(drop(tops, column, :left), drop(tops, column, :right)) > 1
}

spec fn is_at_rest(tops: [Int], column: Int) -> Bool {
  0 <= column < tops.size
    and (column == 0 or tops[column - 1] >= tops[column])
    and (column == tops.size - 1 or tops[column + 1] >= tops[column])
}

spec fn is_steepest_step(tops: [Int], arrow: Side, from: Int, to: Int) -> Bool {
  other = 2 * from - to
  0 <= from < tops.size
    and 0 <= to < tops.size
    and (to == from - 1 or to == from + 1)
    and tops[to] < tops[from]
    and (other < 0
      or other >= tops.size
      or tops[to] < tops[other]
      or (tops[to] == tops[other] and (to < from) == (arrow == :left)))
}
