// What a day changes, besides raising the ground. The line under the picture reports all of it.
import ./cell { Spot }
import ./game { Day, Game, Ground, is_wet }
import ./lens { Injection }
import ./mountain { Mountain }
import ./passages { Passage, is_open, joined }
import ./spring { Spring }

// One lens can join a passage in one place, and shear it in another.
pub data Splice { joins: Bool, shears: Bool }

pub data Changes {
  tunnels: Splice,
  veins: Splice,
  boulders_rolling: Int,
  spring_moves: Bool,
  waters_flowers: Bool,
  dries_flowers: Bool,
}

pub fn Changes.new(before: Game, day: Day) -> Changes {
  claim is_splice(before.mountain, day, :tunnel, result.tunnels)
  claim is_splice(before.mountain, day, :vein, result.veins)
  claim (result.boulders_rolling == 0) == day.rolls.is_empty()
  claim result.spring_moves == (mouth(before) != mouth(day.game))
  claim result.waters_flowers == has_wetter_flower(before.ground, day.game, than: before)
  claim result.dries_flowers == has_wetter_flower(before.ground, before, than: day.game)

  (today, tomorrow) = (spring.find(before.mountain), spring.find(day.game.mountain))
  Changes {
    tunnels: splice(before.mountain, day, :tunnel),
    veins: splice(before.mountain, day, :vein),
    boulders_rolling: Set.of(day.rolls.map(roll => roll.boulder.id)).size,
    spring_moves: today?.outlet.column != tomorrow?.outlet.column,
    waters_flowers: waters_more(before.ground, tomorrow, than: today),
    dries_flowers: waters_more(before.ground, today, than: tomorrow),
  }
}

// True if the first spring waters a gentian that the second doesn't.
fn waters_more(grounds: [Ground], water: Spring?, than: Spring?) -> Bool {
  claim result == any column, ground in grounds {
    ground == :flowers and wets(water, column) and not wets(than, column)
  }

  for column, ground in grounds {
    if ground == :flowers and wets(water, column) and not wets(than, column) { return true }
  }

  false
}

fn wets(water: Spring?, column: Int) -> Bool { water?.wets(column) else false }

fn splice(before: Mountain, day: Day, passage: Passage) -> Splice {
  claim is_splice(before, day, passage, result)

  cells = before.spots(feature => feature != :solid).filter(spot => is_open(before, passage, spot))
  prove every spot: Spot { cells.has(spot) == is_open(before, passage, spot) }
  var joins = false, shears = false
  for at, from in cells {
    invariant joins
      == any done in cells[..at] { has_turned(before, day, passage, done, was_joined: false) }
    invariant shears
      == any done in cells[..at] { has_turned(before, day, passage, done, was_joined: true) }

    found = splice_from(before, day, passage, cells, from)
    joins = joins or found.joins
    shears = shears or found.shears
  }

  Splice { joins, shears }
}

fn splice_from(before: Mountain, day: Day, passage: Passage, cells: [Spot], from: Spot) -> Splice {
  proved require every spot: Spot { cells.has(spot) == is_open(before, passage, spot) }
  claim result.joins == has_turned(before, day, passage, from, was_joined: false)
  claim result.shears == has_turned(before, day, passage, from, was_joined: true)

  today = joined(before, passage, from)
  tomorrow = joined(day.game.mountain, passage, lifted(day.injection, from))
  Splice {
    joins: cells.any(to => not today.has(to) and tomorrow.has(lifted(day.injection, to))),
    shears: cells.any(to => today.has(to) and not tomorrow.has(lifted(day.injection, to))),
  }
}

// Where one of today's cells will be tomorrow.
fn lifted(injection: Injection, spot: Spot) -> Spot {
  if spot.row < injection.at.row { return spot }
  Spot { ..spot, row: spot.row + injection.lift(spot.column) }
}

// A passage joins if any two of its cells were apart and are now joined, however far they are from
// the marmot or the source. It shears if any two were joined and are now apart.
spec fn is_splice(before: Mountain, day: Day, passage: Passage, found: Splice) -> Bool {
  found.joins == any_pair(before, day, passage, was_joined: false)
    and found.shears == any_pair(before, day, passage, was_joined: true)
}

spec fn any_pair(before: Mountain, day: Day, passage: Passage, was_joined: Bool) -> Bool {
  any from: Spot {
    is_open(before, passage, from) and has_turned(before, day, passage, from, was_joined)
  }
}

// True if `from` parts from a cell that it was joined to, or else joins one that it wasn't.
spec fn has_turned(
  before: Mountain,
  day: Day,
  passage: Passage,
  from: Spot,
  was_joined: Bool,
) -> Bool {
  today = joined(before, passage, from)
  tomorrow = joined(day.game.mountain, passage, lifted(day.injection, from))
  any to: Spot {
    is_open(before, passage, to)
      and today.has(to) == was_joined
      and tomorrow.has(lifted(day.injection, to)) != was_joined
  }
}

spec fn mouth(game: Game) -> Int? { spring.find(game.mountain)?.outlet.column }

spec fn has_wetter_flower(grounds: [Ground], game: Game, than: Game) -> Bool {
  any column, ground in grounds {
    ground == :flowers and is_wet(game, column) and not is_wet(than, column)
  }
}

// The claims above share `lifted` with the code, so this checks it against the day itself.
pub proof fn lifted_cells_are_the_same(before: Game, injection: Injection, spot: Spot) {
  require before.lenses.has(injection.lens)
  claim if before.play(injection) returns day {
    if before.mountain.cell(spot.column, spot.row) is some(cell) {
      moved = lifted(injection, spot)
      day.game.mountain.cell(moved.column, moved.row) == cell
    }
  }
}
