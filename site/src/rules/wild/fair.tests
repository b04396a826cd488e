import ../boulders { Boulder }
import ../cell { Spot }
import ../levels

// First Stirrings would make a fair Gentle mountain. Its boulder is in column 13, and its flag
// in 15.
const first = levels.all[0]

expect is_fair(first.start, first.opening)
expect is_fair(levels.all[11].start, levels.all[11].opening)

test "a mountain isn't fair if it has a day to spare" {
  expect not is_fair(Game { ..first.start, lenses: [:blister, :dome] }, first.opening)
}

test "a mountain isn't fair if its opening loses, or is refused" {
  at = Spot { column: 12, row: each(7, 2) }
  expect not is_fair(first.start, Injection { lens: :dome, at })
}

test "no boulder may begin on a slope, on the meadow, on a flag or beside one" {
  var start = first.start
  start.piles[each(21, 0, 15, 14)].push(Boulder { id: 1, arrow: :left })
  expect not begins_well(start)
}

test "a flag has to be in a dip" {
  var start = first.start
  start.ground[each(11, 7, 23)] = :hollow
  expect not begins_well(start)
}

test "there has to be a boulder, and a door that's cut off" {
  // The second mountain's tunnel is whole, and the fifth has no boulder.
  expect not begins_well(levels.all[each(1, 4)].start)
}

test "a spring may begin neither on the meadow nor at the gentians" {
  // The last mountain's spring comes up in column 9.
  var start = levels.all[11].start
  start.ground[9] = each(:meadow, :flowers)
  expect not begins_well(start)
}

test "a day is too easy if over a fifth of its moves win" {
  easy = Game.sketched(
    """
      ###D#
      #M#.#
      ##.##
      #####
      -----
      """,
    [:blister],
  )
  expect has_few_wins(first.start) and not has_few_wins(easy)
}
