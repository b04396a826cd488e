import ./lens { Injection }
import ./sketch

fn ridge() -> Mountain {
  sketch.mountain("""
    #   ##
    # ##### #
    #########
    ##~~~S~##
    #########
    """)
}

fn course(mountain: Mountain) -> (Int, Int, Int)? {
  find(mountain).map(spring => (spring.first_wet, spring.outlet.column, spring.last_wet))
}

fn blister(column: Int, row: Int) -> Injection {
  Injection { lens: :blister, at: Spot { column, row } }
}

expect course(sketch.mountain("#~#")) is none

test "of two equally low places, the water takes the one nearer its source" {
  expect course(ridge()) == some((6, 6, 7))
}

test "raising the ground over a spring moves it" {
  expect course(ridge().injected(blister(7, 2), 1)) == some((1, 3, 3))
}

test "shearing the vein cuts off the ground beyond" {
  sheared = ridge().injected(blister(7, 0), 1)
  expect find(sheared)?.vein.size == 4
}
