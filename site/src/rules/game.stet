// A game as it stands between two days: what the marmot needs, and whether she has it.
import ./boulders { Boulder, Piles, Roll, after_rolls, are_lawful, copies, is_settled }
import ./cell { Spot }
import ./lens { Injection, Lens }
import ./mountain { Mountain, cell_count, fits, is_first, is_swollen }
import ./passages
import ./sketch
import ./spring

// What's on top of a column. It rides up with the column.
pub type Ground = bare | meadow | hollow | flowers

// `lenses` has one lens for each day that's left. They can be used in any order.
pub data Game {
  mountain: Mountain,
  piles: Piles,
  ground: List<Ground>,
  lenses: List<Lens>,
  days_gone: Int = 0,
  is_crushed: Bool = false,
}

pub type Mishap = crushed | flooded | out_of_days
pub type Outcome = playing | won | lost(Mishap)

// A day's swelling, with the game as it left it.
pub data Day { injection: Injection, rolls: List<Roll>, game: Game }

table ground_of(symbol: u8) -> Ground {
  'm'  => :meadow
  'u'  => :hollow
  '*'  => :flowers
  else => :bare
}

// The picture's last line says what's on top of each column.
pub fn Game.sketched(picture: Str, take lenses: List<Lens>) -> Game {
  (above, some(marks)) = picture.cut_last('\n') else panic("a sketch has no line of marks")
  Game {
    mountain: sketch.mountain(above),
    piles: sketch.piles(above),
    ground: marks.bytes.map(ground_of),
    lenses,
  }
}

// Fails with a Refusal if the lens can't go there.
pub fn Game.play(self, injection: Injection) -> Day {
  require @lenses.has(injection.lens)
  claim succeeds == fits(@mountain, injection)

  // The day's mountain is the injected one.
  claim if succeeds {
    result.injection == injection
      and is_swollen(@mountain, injection, @days_gone + 1, result.game.mountain)
      and cell_count(result.game.mountain) == cell_count(@mountain) + injection.lens.cells
  }

  // The boulders roll by the rules on that mountain, and end at rest where their rolls lead.
  claim if succeeds {
    heights = result.game.mountain.heights()
    are_lawful(heights, @piles, result.rolls)
      and result.game.piles == after_rolls(@piles, result.rolls)
      and is_settled(heights, result.game.piles)
  }

  // No boulder is lost or doubled, and none has its arrow turned.
  claim if succeeds {
    every boulder: Boulder {
      copies(result.game.piles, boulder) == copies(@piles, boulder)
    }
  }

  // The meadow is crushed once any roll has touched it, and only then.
  claim if succeeds {
    result.game.is_crushed
      == (@is_crushed or any roll in result.rolls {
        any spot in roll.path { @ground.get(spot.column) == :meadow }
      })
  }

  // It costs one day and the lens that was used, and leaves the meadow and the goals where they
  // are.
  claim if succeeds {
    result.game.days_gone == @days_gone + 1
      and is_permutation(result.game.lenses + [injection.lens], @lenses)
      and result.game.ground == @ground
  }

  days_gone = @days_gone + 1
  mountain = @mountain.injected(injection, days_gone)
  var piles = @piles, lenses = @lenses
  _ = lenses.remove(lenses.find(injection.lens) else panic("the lens is in the list"))
  rolls = boulders.settle(mountain.heights(), edit piles)

  // A boulder crushes the meadow even if it only rolls across.
  is_crushed =
    @is_crushed or rolls.any(roll => roll.path.any(spot => @ground[spot.column] == :meadow))
  game = Game { mountain, piles, ground: @ground, lenses, days_gone, is_crushed }
  Day { injection, rolls, game }
}

pub fn Game.den(self) -> Spot {
  claim is_first(@mountain, :den, result)

  @mountain.spots(feature => feature == :den).first() else panic("every mountain has a den")
}

// The cells that the marmot can walk to.
pub fn Game.burrow(self) -> List<Spot> { passages.joined(@mountain, :tunnel, @den()) }
pub fn Game.rooms(self) -> List<Spot> { @mountain.spots(feature => feature.is_room) }

pub data Tally { done: Int, total: Int }

pub fn Tally.is_complete(self) -> Bool { @done == @total }

pub fn Game.rooms_joined(self) -> Tally {
  claim result.is_complete() == are_rooms_joined(self)

  (burrow, rooms) = (@burrow(), @rooms())
  Tally { done: rooms.count(room => burrow.has(room)), total: rooms.size }
}

pub fn Game.boulders_safe(self) -> Tally {
  claim result.is_complete() == are_boulders_safe(self)

  var tally = Tally { done: 0, total: 0 }
  for column, pile in @piles {
    tally.total += pile.size
    if @ground[column] == :hollow { tally.done += pile.size }
  }

  tally
}

pub fn Game.flowers_watered(self) -> Tally {
  claim result.is_complete() == are_flowers_watered(self)

  Tally {
    done: @wet_ground().count(it => it == :flowers),
    total: @ground.count(it => it == :flowers),
  }
}

fn Game.wet_ground(self) -> List<Ground> {
  water = spring.find(@mountain) else return []
  @ground[water.first_wet..water.last_wet + 1]
}

pub fn Game.outcome(self) -> Outcome {
  // A game is won exactly when it meets every goal and the meadow is unharmed.
  claim (result == :won) == (meets_goals(self) and not @is_crushed and not is_flooded(self))

  // A harmed meadow loses at once. Otherwise the game goes on for as long as there's a lens.
  claim (result == :lost(:crushed)) == @is_crushed
  claim (result == :lost(:flooded)) == (is_flooded(self) and not @is_crushed)
  claim (result == :playing)
    == (@lenses.size > 0 and not (meets_goals(self) or @is_crushed or is_flooded(self)))

  // No game is won while a boulder is on the meadow, or anywhere else but in a hollow.
  claim if result == :won {
    every column, pile in @piles { pile.is_empty() or @ground.get(column) == :hollow }
  }

  if @is_crushed { return :lost(:crushed) }
  if @wet_ground().has(:meadow) { return :lost(:flooded) }
  if @is_solved() { return :won }
  if @lenses.is_empty() { :lost(:out_of_days) } else { :playing }
}

fn Game.is_solved(self) -> Bool {
  @boulders_safe().is_complete()
    and @flowers_watered().is_complete()
    and @rooms_joined().is_complete()
}

spec fn meets_goals(game: Game) -> Bool {
  are_boulders_safe(game) and are_flowers_watered(game) and are_rooms_joined(game)
}

spec fn are_boulders_safe(game: Game) -> Bool {
  every column, pile in game.piles { pile.is_empty() or game.ground.get(column) == :hollow }
}

spec fn are_rooms_joined(game: Game) -> Bool {
  every den: Spot {
    if is_first(game.mountain, :den, den) {
      reach = passages.joined(game.mountain, :tunnel, den)
      every spot: Spot {
        if game.mountain.feature(spot.column, spot.row) is :pup | :larder | :door {
          reach.has(spot)
        }
      }
    }
  }
}

spec fn are_flowers_watered(game: Game) -> Bool {
  every column, ground in game.ground { ground != :flowers or is_wet(game, column) }
}

spec fn is_flooded(game: Game) -> Bool {
  any column, ground in game.ground { ground == :meadow and is_wet(game, column) }
}

pub spec fn is_wet(game: Game, column: Int) -> Bool {
  spring.find(game.mountain) is some(water) and water.first_wet <= column <= water.last_wet
}
