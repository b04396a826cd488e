import ./lens { Lens, blister }
import ./sketch

fn hill() -> Mountain {
  sketch.mountain("""
       ###
     #######
    ####..####
    ##########
    ########XX
    """)
}

test "a lens lifts what's above it by different amounts, and leaves what's below" {
  deep = hill().injected(blister(4, 1), 1)
  expect deep.heights() == [3, 4, 4, 6, 7, 6, 4, 4, 3, 3]
  expect deep.is_tunnel(4, 4) and deep.is_tunnel(5, 3)

  shallow = hill().injected(blister(4, 4), 1)
  expect shallow.heights() == deep.heights()
  expect shallow.is_tunnel(4, 2) and shallow.is_tunnel(5, 2)
}

test "each refusal has its reason" {
  expect hill().refusal(blister(0, 1)) == :off_the_edge
  expect hill().refusal(blister(9, 1)) == :off_the_edge
  expect hill().refusal(blister(3, -1)) == :off_the_edge
  expect hill().refusal(blister(1, 3)) == :would_erupt
  expect hill().refusal(blister(7, 0)) == :splits_granite
  expect hill().refusal(blister(8, 1)) is none
  expect hill().refusal(blister(1, 0)) is none
}

test "magma can't go in a tunnel, on its roof or against either end" {
  (column, row) = each((4, 2), (4, 3), (2, 2), (7, 2))
  expect hill().refusal(blister(column, row)) == :scorches_tunnel
}

test "a mountain can reach the top of the sky, and no further" {
  var tall = hill()
  for day in 1..=5 { tall = tall.injected(blister(4, 0), day) }
  expect tall.heights()[4] == 15
  expect tall.refusal(blister(3, 0)) == :too_high
}

type Column = Int where -1 <= it <= 10
type Row = Int where -1 <= it <= 6

test "taking the magma back out leaves the first mountain" (moves: List<(Lens, Column, Row)>) {
  var swollen = hill()
  for day, (lens, column, row) in moves {
    injection = Injection { lens, at: Spot { column, row } }
    if swollen.refusal(injection) is none { swollen = swollen.injected(injection, day) }
  }

  older = swollen.columns.map(cells => cells.filter(cell => cell.rock is not :magma(_)))
  expect older == hill().columns
}
