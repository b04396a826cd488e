// Judges whether a mountain is a fair puzzle. Chance proposes them, and only this lets one through.
import ../boulders
import ../cell { Spot }
import ../game { Game }
import ../lens { Injection }
import ../solver { opens_a_win, wins }
import ./land { is_dip }

// `opening` has to be the first day of a win.
pub fn is_fair(start: Game, opening: Injection) -> Bool {
  claim if result { needs_every_day(start) and opens_a_win(start, opening) }

  begins_well(start)
    and solver.solve_within(start, start.lenses.size - 1) is none
    and leads_to_a_win(start, opening)
    and (start.lenses.size > 1 or has_few_wins(start))
}

pub spec fn needs_every_day(start: Game) -> Bool {
  every moves: List<Injection> {
    if wins(start, moves) { moves.size == start.lenses.size }
  }
}

// All is at rest and the meadow is unharmed, but none of the goals is near.
fn begins_well(start: Game) -> Bool {
  heights = start.mountain.heights()
  var piles = start.piles
  if not boulders.settle(heights, edit piles).is_empty() { return false }
  for column, ground in start.ground {
    if ground == :meadow and not start.piles[column].is_empty() { return false }
    if ground == :hollow and not (is_dip(heights, column) and is_clear_around(start, column)) {
      return false
    }
  }

  start.outcome() == :playing
    and start.boulders_safe().total > 0
    and start.flowers_watered().done == 0
    and not start.burrow().any(spot => start.mountain.feature(spot.column, spot.row) == :door)
}

fn is_clear_around(start: Game, column: Int) -> Bool {
  start.piles[column - 1..column + 2].all(pile => pile.is_empty())
}

fn leads_to_a_win(start: Game, opening: Injection) -> Bool {
  claim if result { opens_a_win(start, opening) }

  if start.outcome() != :playing { return false }
  day = start.play(opening) catch _ { return false }
  rest = solver.solve(day.game) else return false
  prove wins(start, [opening] + rest)
  true
}

// Of the allowed moves on a mountain of one day, at most a fifth win.
fn has_few_wins(start: Game) -> Bool {
  var allowed = 0, winning = 0
  for column, cells in start.mountain.columns {
    for row in 0..cells.size {
      injection = Injection { lens: start.lenses[0], at: Spot { column, row } }
      day = start.play(injection) catch _ { continue }
      allowed += 1
      if day.game.outcome() == :won { winning += 1 }
    }
  }

  5 * winning <= allowed
}
