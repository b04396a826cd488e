// Searches for a way to win. The hints and the tests of the levels both rely on it.
import ./cell { Spot }
import ./game { Day, Game, Outcome }
import ./lens { Injection, Lens }
import ./likeness { play_alike }
import ./mountain { Mountain, fits, is_swollen, max_height }

part proofs/solver

// Returns the injections that win the game, or none if it can't be won from here.
pub fn solve(game: Game) -> List<Injection>? {
  claim if result is some(moves) { wins(game, moves) }

  // It gives up only if no moves win, at any depths, including those that it skipped.
  claim if result is none {
    every moves: List<Injection> { not wins(game, moves) }
  }

  solve_within(game, game.lenses.size)
}

// The same, for a win that takes no more than this many days.
pub fn solve_within(game: Game, days: Int) -> List<Injection>? {
  require days >= 0
  claim if result is some(moves) { moves.size <= days and wins(game, moves) }
  claim if result is none {
    every moves: List<Injection> { not (moves.size <= days and wins(game, moves)) }
  }

  // The induction needs the same of every game that differs only in its colors.
  claim if result is none { is_hopeless(game, days) }

  match game.outcome() {
    :won => return []
    :lost(_) => return none
    :playing => if days == 0 { return none }
  }

  if first_win(game, choices(game), days) is some(moves) { return moves }
  proof dead_ends_are_hopeless(game, days)
  none
}

// Returns a place for the lens that begins a win, or none if no win begins with that lens.
pub fn place_for(game: Game, lens: Lens) -> Injection? {
  require game.lenses.has(lens)
  claim if result is some(first) { first.lens == lens and opens_a_win(game, first) }
  claim if result is none {
    every moves: List<Injection> { not (begins_with(moves, lens) and wins(game, moves)) }
  }

  if game.outcome() != :playing { return none }
  options = choices_of(game.mountain, lens)
  if first_win(game, options, game.lenses.size) is some(moves) { return moves[0] }
  proof dead_ends_open_no_win(game, lens)
  none
}

// Tries each option as today's move, and returns the first win that it finds.
fn first_win(game: Game, options: [Injection], days: Int) -> List<Injection>? {
  proved require days > 0 and standing(game) == :playing
  proved require every option in options { game.lenses.has(option.lens) }
  claim if result is some(moves) {
    0 < moves.size <= days and options.has(moves[0]) and wins(game, moves)
  }

  claim if result is none {
    every option in options { is_dead_end(game, option, days) }
  }

  for at, injection in options {
    invariant every tried in options[..at] { is_dead_end(game, tried, days) }

    day = game.play(injection) catch _ { panic("a choice is never refused") }
    if solve_within(day.game, days - 1) is some(rest) { return [injection] + rest }
  }

  none
}

// The injections that are allowed, with just one from each run of depths that all play alike.
pub fn choices(game: Game) -> List<Injection> {
  claim every injection: Injection {
    result.has(injection) == (game.lenses.has(injection.lens) and is_kept(game.mountain, injection))
  }

  Lens.all.filter(lens => game.lenses.has(lens)).flat_map(lens => choices_of(game.mountain, lens))
}

fn choices_of(mountain: Mountain, lens: Lens) -> List<Injection> {
  claim every injection: Injection {
    result.has(injection) == (injection.lens == lens and is_kept(mountain, injection))
  }

  var found = List<Injection>()
  for column, cells in mountain.columns {
    for row in 0..cells.size {
      invariant lists_up_to(mountain, lens, found, column, row)

      injection = Injection { lens, at: Spot { column, row } }
      if is_choice(mountain, injection) { found.push(injection) }
    }
  }

  found
}

// Magma plays like any other plain rock. So if a lens also fits one row up, and lifts nothing but
// plain rock in between, the two leave mountains that differ only in their colors.
fn is_choice(mountain: Mountain, injection: Injection) -> Bool {
  claim result == is_kept(mountain, injection)

  if mountain.refusal(injection) is not none { return false }
  row = injection.at.row
  for column in injection.first_column()..=injection.last_column() {
    if mountain.feature(column, row) != :solid { return true }
  }

  mountain.refusal(one_higher(injection)) is not none
}

fn one_higher(injection: Injection) -> Injection {
  Injection { ..injection, at: Spot { ..injection.at, row: injection.at.row + 1 } }
}

// To a proof, these two return none if their call panics or never ends.
fn standing(game: Game) -> Outcome? { game.outcome() }

fn next_day(game: Game, injection: Injection) -> Day? {
  if not game.lenses.has(injection.lens) { return none }
  game.play(injection) catch _ { return none }
}

// True if a player could make these moves, one a day, and would have won after the last.
pub spec fn wins(game: Game, moves: [Injection]) -> Bool {
  claim if result { moves.size <= game.lenses.size }

  first = moves.first() else return standing(game) == :won
  day = next_day(game, first) else return false
  standing(game) == :playing and wins(day.game, moves[1..])
}

pub spec fn opens_a_win(start: Game, opening: Injection) -> Bool {
  any moves: List<Injection> { moves.first() == opening and wins(start, moves) }
}

pub spec fn begins_with(moves: [Injection], lens: Lens) -> Bool {
  moves.size > 0 and moves[0].lens == lens
}
