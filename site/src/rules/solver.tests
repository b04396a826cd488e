// This tries every cell, and takes no short cuts.
fn can_win(game: Game) -> Bool {
  if game.outcome() != :playing { return game.outcome() == :won }
  for lens in game.lenses {
    for column, cells in game.mountain.columns {
      for row in 0..cells.size {
        day = game.play(Injection { lens, at: Spot { column, row } }) catch _ { continue }
        if can_win(day.game) { return true }
      }
    }
  }

  false
}

fn valley() -> Game {
  Game.sketched(
    """
       #    >
      ## ####  #
      #~~S~~####
      ##########
      M.###P#X##
      ##.#.#####
      ###.######
      ##########
      m---*---u-
      """,
    [:blister, :blister, :sill],
  )
}

test "after any first day, the solver agrees with a search of every cell" {
  var wins = 0, losses = 0
  for first in choices(valley()) {
    for lens in Lens.all {
      game = Game { ..valley().play(first).game, lenses: [lens] }
      expect (solve(game) is not none) == can_win(game)
      if can_win(game) { wins += 1 } else { losses += 1 }
    }
  }

  expect wins > 0 and losses > 0
}

test "a solution wins when it's played" {
  var game = valley()
  for injection in solve(game) else [] { game = game.play(injection).game }
  expect game.outcome() == :won
}
