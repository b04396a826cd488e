// Why the solver misses no win. Any move that it skips has a stand-in that it tries, and the two
// leave games that play alike. So a win that began with the one could begin with the other.
part of solver

// No moves win this game in that many days, or any that differs from it only in its colors.
spec fn is_hopeless(game: Game, days: Int) -> Bool {
  every other: Game {
    every moves: List<Injection> {
      not (play_alike(game, other) and moves.size <= days and wins(other, moves))
    }
  }
}

spec fn is_dead_end(game: Game, injection: Injection, days: Int) -> Bool {
  next_day(game, injection) is some(day) and is_hopeless(day.game, days - 1)
}

// Every move that's tried with this lens is a dead end.
spec fn are_dead_ends(game: Game, lens: Lens, days: Int) -> Bool {
  every injection: Injection {
    if injection.lens == lens and is_kept(game.mountain, injection) {
      is_dead_end(game, injection, days)
    }
  }
}

// A lens is skipped if it also fits one row up, past plain rock.
spec fn is_kept(mountain: Mountain, injection: Injection) -> Bool {
  fits(mountain, injection)
    and not (is_plain(mountain, injection, injection.at.row)
      and fits(mountain, one_higher(injection)))
}

spec fn is_plain(mountain: Mountain, injection: Injection, row: Int) -> Bool {
  (middle, radius) = (injection.at.column, injection.lens.radius)
  every column in middle - radius..=middle + radius {
    0 <= column < mountain.columns.size
      and 0 <= row < mountain.columns[column].size
      and mountain.columns[column][row].feature == :solid
      and mountain.columns[column][row].rock != :granite
  }
}

// `found` has the lens's choices from every cell before this one, and no others.
spec fn lists_up_to(
  mountain: Mountain,
  lens: Lens,
  found: [Injection],
  column: Int,
  row: Int,
) -> Bool {
  every injection: Injection {
    is_done =
      injection.at.column < column or (injection.at.column == column and injection.at.row < row)
    found.has(injection) == (is_done and injection.lens == lens and is_kept(mountain, injection))
  }
}

// `high` is `low` moved up through nothing but plain rock, and still fits.
spec fn stands_in(mountain: Mountain, high: Injection, low: Injection) -> Bool {
  high.lens == low.lens
    and high.at.column == low.at.column
    and low.at.row <= high.at.row
    and fits(mountain, high)
    and every row in low.at.row..high.at.row { is_plain(mountain, low, row) }
}

// If every move that's tried is a dead end, then so is every move that's skipped.
proof fn dead_ends_are_hopeless(game: Game, days: Int) {
  require standing(game) == :playing
  require every lens in game.lenses { are_dead_ends(game, lens, days) }
  claim is_hopeless(game, days)

  prove every other: Game {
    every moves: List<Injection> {
      not (play_alike(game, other) and moves.size <= days and wins(other, moves))
    }
  } by {
    if play_alike(game, other) and moves.size <= days and wins(other, moves) {
      likeness.same_outcome(game, other)
      first_lens_loses(game, other, moves, days)
    }
  }
}

// The same goes for the moves of one lens.
proof fn dead_ends_open_no_win(game: Game, lens: Lens) {
  require standing(game) == :playing
  require are_dead_ends(game, lens, game.lenses.size)
  claim every moves: List<Injection> { not (begins_with(moves, lens) and wins(game, moves)) }

  prove every moves: List<Injection> { not (begins_with(moves, lens) and wins(game, moves)) } by {
    if begins_with(moves, lens) and wins(game, moves) {
      first_lens_loses(game, game, moves, game.lenses.size)
    }
  }
}

proof fn first_lens_loses(game: Game, other: Game, moves: List<Injection>, days: Int) {
  require play_alike(game, other) and 0 < moves.size <= days
  require are_dead_ends(game, moves[0].lens, days)
  claim not wins(other, moves)

  if wins(other, moves) {
    likeness.same_fit(game.mountain, other.mountain, moves[0])
    has_stand_in(game.mountain, moves[0], moves[0])
    prove every high: Injection {
      not (stands_in(game.mountain, high, moves[0]) and is_dead_end(game, high, days))
    } by {
      if stands_in(game.mountain, high, moves[0]) and is_dead_end(game, high, days) {
        stand_in_loses(game, other, high, moves, days)
      }
    }
  }
}

// Climbing a row at a time ends at a move that's tried.
proof fn has_stand_in(mountain: Mountain, from: Injection, low: Injection) {
  require stands_in(mountain, from, low)
  claim any high: Injection { stands_in(mountain, high, low) and is_kept(mountain, high) }
  decreases max_height - from.at.row

  if not is_kept(mountain, from) { has_stand_in(mountain, one_higher(from), low) }
}

proof fn stand_in_loses(
  game: Game,
  other: Game,
  high: Injection,
  moves: List<Injection>,
  days: Int,
) {
  require play_alike(game, other) and 0 < moves.size <= days
  require stands_in(game.mountain, high, moves[0]) and is_dead_end(game, high, days)
  claim not wins(other, moves)

  if next_day(game, high) is some(mine) and next_day(other, moves[0]) is some(theirs) {
    swell_alike(
      game.mountain,
      other.mountain,
      high,
      moves[0],
      game.days_gone + 1,
      mine.game.mountain,
      theirs.game.mountain,
    )
    likeness.same_day(game, other, high, moves[0])
  }
}

proof fn swell_alike(
  a: Mountain,
  b: Mountain,
  high: Injection,
  low: Injection,
  day: Int,
  swollen_a: Mountain,
  swollen_b: Mountain,
) {
  require likeness.are_alike(a, b) and stands_in(a, high, low)
  require is_swollen(a, high, day, swollen_a) and is_swollen(b, low, day, swollen_b)
  claim likeness.are_alike(swollen_a, swollen_b)
}
