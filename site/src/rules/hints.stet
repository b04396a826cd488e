// What Hint answers, for the lens that the player has picked.
import ./game { Game }
import ./lens { Injection, Lens }
import ./solver { begins_with, opens_a_win, wins }

// `other_lens` is for a game that can be won, but not with the picked lens today. It holds one that
// can go today.
pub type Hint = winning_move(Injection) | other_lens(Lens) | dead_end

// `known` is a move that begins a win from here, if the caller has one. It saves a search.
export fn for_lens(game: Game, lens: Lens, known: Injection?) -> Hint {
  require game.lenses.has(lens)
  spec is_known_right = if known is some(opening) { opens_a_win(game, opening) }

  // A mark is always for the picked lens, and begins a win.
  claim if result is :winning_move(injection) { injection.lens == lens }
  claim if is_known_right and result is :winning_move(injection) { opens_a_win(game, injection) }

  // There's no mark only if no win begins with that lens.
  claim if result is not :winning_move(_) {
    every moves: List<Injection> { not (begins_with(moves, lens) and wins(game, moves)) }
  }

  // The player is only sent to a lens that begins a win.
  claim if is_known_right and result is :other_lens(other) {
    other != lens and any moves: List<Injection> { begins_with(moves, other) and wins(game, moves) }
  }

  // Nobody is told to undo a day while the game can still be won.
  claim if result is :dead_end {
    every moves: List<Injection> { not wins(game, moves) }
  }

  if known is some(opening) and opening.lens == lens { return :winning_move(opening) }
  if solver.place_for(game, lens) is some(injection) { return :winning_move(injection) }
  if known is some(opening) { return :other_lens(opening.lens) }
  moves = solver.solve(game) else return :dead_end
  first = moves.first() else panic("a game that's won needs no hint")
  :other_lens(first.lens)
}
