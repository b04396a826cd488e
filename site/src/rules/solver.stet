// Searches for a way to win. The hints and the tests of the levels both rely on it.
import ./cell { Spot }
import ./game { Game }
import ./lens { Injection, Lens }
import ./mountain { Mountain }

// Returns the injections that win the game, or none if it can't be won from here.
pub fn solve(game: Game) -> List<Injection>? {
  match game.outcome() {
    :won => return []
    :lost(_) => return none
    :playing => {}
  }

  for injection in choices(game) {
    day = game.play(injection) catch _ { panic("a choice is never refused") }
    if solve(day.game) is some(rest) { return [injection] + rest }
  }

  none
}

// The injections that are allowed, with just one from each run of depths that all play alike.
pub fn choices(game: Game) -> List<Injection> {
  var found = List<Injection>()
  for lens in Lens.all.filter(lens => game.lenses.has(lens)) {
    for column, cells in game.mountain.columns {
      for row in 0..cells.size {
        injection = Injection { lens, at: Spot { column, row } }
        if is_choice(game.mountain, injection) { found.push(injection) }
      }
    }
  }

  found
}

// Magma plays like any other plain rock. So if a lens also fits one row up, and lifts nothing but
// plain rock in between, the two leave mountains that differ only in their colors.
fn is_choice(mountain: Mountain, injection: Injection) -> Bool {
  if mountain.refusal(injection) is not none { return false }
  row = injection.at.row
  for column in injection.first_column()..=injection.last_column() {
    if mountain.feature(column, row) != :solid { return true }
  }

  higher = Injection { ..injection, at: Spot { ..injection.at, row: row + 1 } }
  mountain.refusal(higher) is not none
}
