import ./lens { blister }
import ./sketch

fn ridge() -> Mountain {
  sketch.mountain("""
    #   ##
    # ##### #
    #########
    ##~~~S~##
    #########
    """)
}

fn course(mountain: Mountain) -> (Int, Int, Int)? {
  find(mountain).map(spring => (spring.first_wet, spring.outlet.column, spring.last_wet))
}

expect course(sketch.mountain("#~#")) is none

test "of two equally low places, the water takes the one nearer its source" {
  expect course(ridge()) == some((6, 6, 7))
}

test "nearness is counted in columns, however the vein winds" {
  // The right-hand dip is one column from the source, but five cells along the vein.
  looped = sketch.mountain("""
    ## ## #
    #######
    ##~~S##
    ###~###
    ###~~~#
    """)
  expect course(looped) == some((5, 5, 5))
}

test "of two places that are as low and as near, the water takes the left" {
  // The right-hand place is the nearer along this vein.
  fork = sketch.mountain("""
    # # #
    #####
    ##S~#
    #~~##
    #####
    """)
  expect course(fork) == some((1, 1, 1))
}

test "raising the ground over a spring moves it" {
  expect course(ridge().injected(blister(7, 2), 1)) == some((1, 3, 3))
}

test "shearing the vein cuts off the ground beyond" {
  sheared = ridge().injected(blister(7, 0), 1)
  expect find(sheared)?.vein.size == 4
}
