import ./lens { Injection }
import ./sketch

fn at(column: Int, row: Int) -> Spot { Spot { column, row } }

test "cells that touch at a corner aren't joined" {
  mountain = sketch.mountain("""
    ##..
    M.##
    """)
  expect joined(mountain, :tunnel, at(0, 0)) == [at(0, 0), at(1, 0)]
  expect route(mountain, at(0, 0), at(3, 1)) is none
}

test "tunnels and veins don't lead into each other" {
  mountain = sketch.mountain("M.~S")
  expect joined(mountain, :tunnel, at(0, 0)) == [at(0, 0), at(1, 0)]
  expect joined(mountain, :vein, at(3, 0)) == [at(3, 0), at(2, 0)]
}

test "a route takes the short way round a loop" {
  mountain = sketch.mountain("""
    ....
    .##.
    M...
    """)
  expect route(mountain, at(0, 0), at(1, 2)) == some([at(0, 0), at(0, 1), at(0, 2), at(1, 2)])
}

test "one lens mends a sagging tunnel, and a second shears it again" {
  sagging = sketch.mountain("""
    M###.
    #.#.#
    ##.##
    #####
    """)
  push = Injection { lens: :blister, at: at(2, 0) }
  mended = sagging.injected(push, 1)
  expect joined(sagging, :tunnel, at(0, 3)).size == 1
  expect joined(mended, :tunnel, at(0, 3)).size == 5
  expect joined(mended.injected(push, 2), :tunnel, at(0, 3)).size == 1
}
