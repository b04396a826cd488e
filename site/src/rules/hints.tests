import ./levels { Level }
import ./solver { can_win, every_day }

fn hint_on(level: Level, game: Game, lens: Lens) -> Hint {
  for_lens(game, lens, if game.days_gone == 0 { level.opening } else { none })
}

// Asks with the lens, takes up another only if the hint names it, and plays the mark.
fn follow(level: Level, game: Game, lens: Lens) -> Game {
  first = hint_on(level, game, lens)
  (picked, hint) = match first {
    :other_lens(other) => (other, hint_on(level, game, other))
    else => (lens, first)
  }

  :winning_move(injection) = hint else panic("there's no mark")
  expect injection.lens == picked
  game.play(injection).game
}

// Follows the hints with every lens picked on every day, and returns each game that they end in.
pub fn hinted_endings(level: Level, game: Game) -> List<Game> {
  if game.outcome() != :playing { return [game] }
  Lens.all
    .filter(lens => game.lenses.has(lens))
    .flat_map(lens => hinted_endings(level, follow(level, game, lens)))
}

test "the hints win each of the twelve, whichever lens is picked on each day" {
  set_time_limit(120s)
  level = levels.all[each(0..levels.all.size)]
  endings = hinted_endings(level, level.start)
  expect endings.size > 0 and endings.all(game => game.outcome() == :won)
}

test "a lens that has to wait is told which can go first, with a known opening or without" {
  set_time_limit(120s)
  (number, picked, other) =
    each((8, Lens.blister, Lens.dome), (10, Lens.blister, Lens.sill), (11, Lens.dome, Lens.blister))
  level = levels.all[number - 1]
  expect for_lens(level.start, picked, each(none, some(level.opening))) == :other_lens(other)
}

fn expect_right_hint(game: Game, lens: Lens) {
  good = every_day(game).filter(day => can_win(day.game)).map(day => day.injection)
  has_place = good.any(injection => injection.lens == lens)
  match for_lens(game, lens, none) {
    :winning_move(injection) => expect injection.lens == lens and good.has(injection)
    :other_lens(other) => expect not has_place and good.any(injection => injection.lens == other)
    :dead_end => expect good.is_empty()
  }
}

test "on a second day of three, each lens's hint agrees with a search of every cell" {
  set_time_limit(120s)
  level = levels.all[each(8..12)]
  days = every_day(level.start).filter(day => day.game.outcome() == :playing)
  for day in [level.start.play(level.opening), days[0], days[days.size / 2]] {
    for lens in day.game.lenses { expect_right_hint(day.game, lens) }
  }
}
