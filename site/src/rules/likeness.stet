// Proves that the colors of the rock make no difference to a game. The solver relies on that.
import ./cell { Spot }
import ./game { Game }
import ./lens { Injection }
import ./mountain { Mountain, fits, is_first }
import ./passages { Passage, has_neighbors, is_chained, is_open, joined }
import ./spring

// They have the same shape, the same passages and the same granite.
pub spec fn are_alike(a: Mountain, b: Mountain) -> Bool {
  a.columns.size == b.columns.size and every column, cells in a.columns {
    cells.size == b.columns[column].size and every row, cell in cells {
      other = b.columns[column][row]
      cell.feature == other.feature and (cell.rock == :granite) == (other.rock == :granite)
    }
  }
}

pub spec fn play_alike(a: Game, b: Game) -> Bool {
  are_alike(a.mountain, b.mountain) and identical(a, Game { ..b, mountain: a.mountain })
}

pub proof fn same_fit(a: Mountain, b: Mountain, injection: Injection) {
  require are_alike(a, b)
  claim fits(a, injection) == fits(b, injection)
}

// If one lens leaves two mountains alike, then the boulders and all the rest follow.
pub proof fn same_day(a: Game, b: Game, first: Injection, second: Injection) {
  require play_alike(a, b) and first.lens == second.lens and a.lenses.has(first.lens)
  claim if a.play(first) returns mine {
    if b.play(second) returns theirs {
      if are_alike(mine.game.mountain, theirs.game.mountain) { play_alike(mine.game, theirs.game) }
    }
  }
}

pub proof fn same_outcome(a: Game, b: Game) {
  require play_alike(a, b) and a.outcome() returns _ and b.outcome() returns _
  claim a.outcome() == b.outcome()

  same_features(a.mountain, b.mountain)
  same_stream(a.mountain, b.mountain)
  prove every den: Spot {
    if is_first(a.mountain, :den, den) or is_first(b.mountain, :den, den) {
      is_first(a.mountain, :den, den) and is_first(b.mountain, :den, den) and every spot: Spot {
        joined(a.mountain, :tunnel, den).has(spot) == joined(b.mountain, :tunnel, den).has(spot)
      }
    }
  } by {
    same_joined(a.mountain, b.mountain, :tunnel, den)
  }
}

proof fn same_features(a: Mountain, b: Mountain) {
  require are_alike(a, b)
  claim every spot: Spot {
    a.feature(spot.column, spot.row) == b.feature(spot.column, spot.row)
  }

  claim a.heights() == b.heights()
}

proof fn same_stream(a: Mountain, b: Mountain) {
  require are_alike(a, b)
  claim spring.find(a)?.first_wet == spring.find(b)?.first_wet
  claim spring.find(a)?.last_wet == spring.find(b)?.last_wet

  same_features(a, b)
  if spring.find(a) is some(mine) and spring.find(b) is some(theirs) {
    prove mine.vein[0] == theirs.vein[0]
    same_joined(a, b, :vein, mine.vein[0])
  }
}

proof fn same_joined(a: Mountain, b: Mountain, passage: Passage, start: Spot) {
  require are_alike(a, b)
  claim every spot: Spot {
    joined(a, passage, start).has(spot) == joined(b, passage, start).has(spot)
  }

  (mine, theirs) = (joined(a, passage, start), joined(b, passage, start))
  chain_stays_within(a, b, passage, mine, theirs, mine.size)
  chain_stays_within(b, a, passage, theirs, mine, theirs.size)
}

// A chain of neighbors can't lead out of a set that has all of its own neighbors.
proof fn chain_stays_within(
  a: Mountain,
  b: Mountain,
  passage: Passage,
  chain: [Spot],
  whole: [Spot],
  count: Int,
) {
  require every spot: Spot { is_open(a, passage, spot) == is_open(b, passage, spot) }
  require is_chained(a, passage, chain) and 0 < count <= chain.size and whole.has(chain[0])
  require every spot in whole { has_neighbors(b, passage, whole, spot) }
  claim every i in 0..count { whole.has(chain[i]) }

  if count > 1 { chain_stays_within(a, b, passage, chain, whole, count - 1) }
}
