import ./rules/cell { Spot }
import ./rules/lens { Injection, Lens }
import ./rules/levels
import ./rules/solver

// Mountains count from 1, and columns and rows from 0.
fn report(mountain: Int, lens: Lens, column: Int, row: Int) -> Text {
  start = levels.all[mountain - 1].start
  effects(start, start.play(Injection { lens, at: Spot { column, row } })).join(", ")
}

test "a tunnel's join or shear is reported, however far it is from the marmot" {
  expect report(5, :sill, 10, 2) == "tunnels join"
  expect report(1, :dome, 2, 0) == "a tunnel shears"
}

test "a lens that mends one place and breaks another reports both" {
  expect report(1, :dome, 10, 0) == "tunnels join, a tunnel shears"
  expect report(12, :blister, 4, 0) == "veins join, a vein shears"
}

test "the water and the meadow are reported" {
  expect report(8, :blister, 18, 0) == "veins join"
  expect report(4, :blister, 14, 0) == "a vein shears"
  expect report(4, :blister, 7, 6) == "the spring moves"
  expect report(4, :blister, 8, 6) == "the spring moves, gentians get water"
  expect report(11, :blister, 11, 6) == "the meadow floods"
  expect report(2, :blister, 10, 3) == "1 boulder rolls, the meadow is crushed"
}

fn sketch_report(picture: Str, column: Int, row: Int) -> Text {
  start = Game.sketched(picture, [:blister])
  effects(start, start.play(Injection { lens: :blister, at: Spot { column, row } })).join(", ")
}

test "a dam dries the gentians, although the spring stays where it is" {
  expect sketch_report("#######\nS#####M\n-----*-", 3, 1) == "gentians dry out"
}

test "a shaft that slides past a tunnel, and still meets it, has neither joined nor sheared" {
  picture = """
    ##.###
    M..###
    ##.###
    ######
    ######
    ------
    """
  expect sketch_report(picture, 3, 0) == "the ground rises"
}

// This goes by the panel's goals, and not by the rules that the line is made from.
test "a day that changes a goal never says just that the ground rises" {
  start = levels.all[each(0..levels.all.size)].start
  for injection in solver.choices(start) {
    day = start.play(injection)
    if effects(start, day) == ["the ground rises"] {
      expect day.game.rooms_joined() == start.rooms_joined() and day.game.piles == start.piles
      expect day.game.flowers_watered() == start.flowers_watered()
      expect day.game.outcome() is :playing | :lost(:out_of_days)
    }
  }
}
