import ./lens { blister }
import ./mountain { Refusal }

fn slope(take lenses: List<Lens>) -> Game {
  Game.sketched(
    """
          >
      D####  #
      .##### #
      ..###M##
      #..#.###
      ###.####
      ########
      mm----u-
      """,
    lenses,
  )
}

test "one deep lens joins the burrow and rolls the boulder home" {
  game = slope([:sill, :blister])
  expect game.outcome() == :playing
  expect game.rooms_joined() == Tally { done: 0, total: 1 }
  expect game.boulders_safe() == Tally { done: 0, total: 1 }

  after = game.play(blister(3, 0)).game
  expect after.outcome() == :won
  expect after.lenses == [:sill] and after.days_gone == 1
}

test "a safe boulder isn't enough while the burrow is broken" {
  after = slope([:blister]).play(blister(1, 0)).game
  expect after.boulders_safe().is_complete()
  expect after.outcome() == :lost(:out_of_days)
}

test "a day uses up only one of two equal lenses" {
  expect slope([:blister, :blister]).play(blister(1, 0)).game.lenses == [:blister]
}

expect slope([:blister]).play(blister(3, 1)) fails Refusal.scorches_tunnel

test "a boulder that's lifted to a peak rolls the way that its arrow points" {
  (arrow, end) = each(("<", 0), (">", 4))
  game = Game.sketched("  {arrow}  \n#####\n#####\n-----", [:blister])
  day = game.play(blister(2, 0))
  expect day.rolls.map(roll => roll.path.map(spot => spot.row)) == [[4, 3, 2]]
  expect day.game.piles[end] == game.piles[2]
}

test "a boulder that crosses the meadow loses the game, even if it ends in a hollow" {
  game = Game.sketched(
    """
        >
      ###
      ####
      #####M
      ---mu-
      """,
    [:blister],
  )
  after = game.play(blister(1, 0)).game
  expect after.boulders_safe().is_complete()
  expect after.outcome() == :lost(:crushed)
}

test "water wins the game on the flowers, and loses it on the meadow" {
  game = Game.sketched(
    """
       ### ###
      #########
      #~~~S~~~#
      ########M
      *-------m
      """,
    [:blister, :dome],
  )
  expect game.flowers_watered() == Tally { done: 0, total: 1 }
  expect game.outcome() == :playing
  (column, outcome) = each((6, Outcome.won), (2, Outcome.lost(:flooded)))
  expect game.play(Injection { lens: :dome, at: Spot { column, row: 2 } }).game.outcome() == outcome
}

// The marmot's den is in the middle, with a pup on one side and a door on the other.
fn homestead(tunnels: Str, marks: Str) -> Game {
  Game.sketched(
    """
      #>#>#
      #####  #
      ######S#
      {tunnels}
      {marks}
      """,
    [],
  )
}

test "one goal that's only half met is enough to miss the win" {
  expect homestead("P..M..D#", "-u-u-**-").outcome() == :won

  half = Tally { done: 1, total: 2 }
  stranded = homestead(each("P#.M..D#", "P..M.#D#"), "-u-u-**-")
  expect stranded.rooms_joined() == half and stranded.outcome() == :lost(:out_of_days)
  astray = homestead("P..M..D#", "-u---**-")
  expect astray.boulders_safe() == half and astray.outcome() == :lost(:out_of_days)
  thirsty = homestead("P..M..D#", "-u-u--**")
  expect thirsty.flowers_watered() == half and thirsty.outcome() == :lost(:out_of_days)
}

test "a flood loses a game that meets every goal" {
  expect homestead("P..M..D#", each("-u-u-m*-", "-u-u-*m-")).outcome() == :lost(:flooded)
}
