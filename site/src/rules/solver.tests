import ./game { Day }
import ./levels

// Every day that could come next. This tries every cell, and takes no short cuts.
pub fn every_day(game: Game) -> List<Day> {
  var days = List<Day>()
  for lens in Set.of(game.lenses) {
    for column, cells in game.mountain.columns {
      for row in 0..cells.size {
        days.push(game.play(Injection { lens, at: Spot { column, row } }) catch _ { continue })
      }
    }
  }

  days
}

pub fn can_win(game: Game) -> Bool {
  if game.outcome() != :playing { return game.outcome() == :won }
  every_day(game).any(day => can_win(day.game))
}

fn valley() -> Game {
  Game.sketched(
    """
       #    >
      ## ####  #
      #~~S~~####
      ##########
      M.###P#X##
      ##.#.#####
      ###.######
      ##########
      m---*---u-
      """,
    [:blister, :blister, :sill],
  )
}

test "after any first day, the solver agrees with a search of every cell" {
  var wins = 0, losses = 0
  for first in choices(valley()) {
    for lens in Lens.all {
      game = Game { ..valley().play(first).game, lenses: [lens] }
      expect (solve(game) is not none) == can_win(game)
      if can_win(game) { wins += 1 } else { losses += 1 }
    }
  }

  expect wins > 0 and losses > 0
}

test "a lens has a place exactly when a search of every cell finds one, and that place wins" {
  set_time_limit(120s)
  start = levels.all[each(0..8)].start
  for lens in start.lenses {
    good = every_day(start)
      .filter(day => day.injection.lens == lens and can_win(day.game))
      .map(day => day.injection)
    match place_for(start, lens) {
      some(injection) => expect good.has(injection)
      none => expect good.is_empty()
    }
  }
}

test "a lens that has to wait for another has no place" {
  garden = levels.all[7].start
  expect place_for(garden, :blister) is none and place_for(garden, :dome) is not none
}

test "no lens has a place in a game that's over" {
  roomy = Game { ..levels.all[0].start, lenses: [:blister, :dome] }
  expect place_for(roomy.play(levels.all[0].opening).game, :blister) is none
}

test "a solution wins when it's played" {
  var game = valley()
  for injection in solve(game) else [] { game = game.play(injection).game }
  expect game.outcome() == :won
}

test "a search that's limited in days finds only the wins that fit" {
  // One dome wins the first mountain, and the fifth needs both of its lenses.
  roomy = Game { ..levels.all[0].start, lenses: [:blister, :dome] }
  expect solve_within(roomy, 0) is none and solve_within(roomy, 1)?.size == 1
  tight = levels.all[4].start
  expect solve_within(tight, 1) is none and solve_within(tight, 2)?.size == 2
}

// The solver finds a win exactly when there is one, and what it finds does win.
fn is_right_about(start: Game) -> Bool {
  moves = solve(start) else return not can_win(start)
  var game = start
  for injection in moves {
    if game.outcome() != :playing { return false }
    game = game.play(injection).game
  }

  game.outcome() == :won
}

test "on each mountain of one or two days, the solver is right after every first day" {
  set_time_limit(120s)
  start = levels.all[each(0..8)].start
  expect start.lenses.size <= 2 and is_right_about(start)
  for day in every_day(start) { expect is_right_about(day.game) }
}

test "on each mountain of three days, the solver is right after its opening and every second day" {
  set_time_limit(120s)
  level = levels.all[each(8..levels.all.size)]
  second = level.start.play(level.opening).game
  expect is_right_about(second)
  for day in every_day(second) { expect is_right_about(day.game) }
}

type LongLevel = Int where 8 <= it < 12

test "on each mountain of three days, the solver is right after any first day" (
  level: LongLevel,
  pick: u16,
) {
  set_time_limit(120s)
  days = every_day(levels.all[level].start)
  expect is_right_about(days[pick % days.size].game)
}
