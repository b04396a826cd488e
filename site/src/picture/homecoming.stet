// After a win, the marmot runs round her rooms, fetches her pup and comes up in the meadow.
import ../rules/cell { Spot }
import ../rules/game { Game }
import ../rules/passages
import ./layout { Point }

const cells_a_second = 10.0

// `facing` is 1 for right and -1 for left.
pub data Walker { at: Point, facing: F64 = 1.0 }
pub data Homecoming { marmot: Walker, pup: Walker?, is_outside: Bool }

pub fn Homecoming.new(game: Game, elapsed: Duration) -> Homecoming {
  way = tour(game)
  end = F64(way.size - 1)
  steps = min(elapsed.float_seconds() * cells_a_second, end)
  nursery = way.find_where(spot => game.mountain.feature(spot.column, spot.row) == :pup)
  Homecoming {
    marmot: walker(way, steps),
    pup: nursery.map(index => walker(way, max(F64(index), steps - 1.0))),
    is_outside: steps >= end,
  }
}

// The tour ends with a hop out of the door, and one more to the side.
fn tour(game: Game) -> List<Spot> {
  var here = game.den()
  var way: List<Spot> = [here]
  for room in game.rooms()
      .sorted_by(room => game.mountain.feature(room.column, room.row) == :door) {
    leg = passages.route(game.mountain, here, room) else panic("a won game has its rooms joined")
    way.extend(leg[1..])
    here = room
  }

  seat = Spot { column: here.column + 1, row: game.mountain.columns[here.column + 1].size }
  way + [Spot { ..here, row: here.row + 1 }, seat]
}

fn walker(way: [Spot], steps: F64) -> Walker {
  index = steps.floor().to_int_clamped(0, way.size - 2)
  (from, to) = (layout.center_of(way[index]), layout.center_of(way[index + 1]))
  Walker {
    at: from + (to - from) * (steps - F64(index)),
    facing: if to.x < from.x { -1.0 } else { 1.0 },
  }
}
