// Plays a day out in time. The mountain swells overnight, and in the morning the boulders roll.
import math { pi }
import ../rules/boulders { Roll }
import ../rules/game { Day, Game }
import ./layout { Point }
import ./scene { Scene, Swelling }

pub const swelling_time = 1400ms
pub const step_time = 170ms

pub data Replay { before: Game, day: Day }

pub fn Replay.scene(self, elapsed: Duration) -> Scene {
  if elapsed >= swelling_time {
    return Scene { game: @day.game, rolling: positions(@day.rolls, elapsed - swelling_time) }
  }

  angle = pi * elapsed.float_seconds() / swelling_time.float_seconds()
  swelling = Swelling { injection: @day.injection, growth: (1.0 - angle.cos()) / 2.0 }
  Scene { game: @before, swelling, dusk: angle.sin() }
}

// Where each boulder is that hasn't finished rolling, by its id.
fn positions(rolls: [Roll], elapsed: Duration) -> Map<Int, Point> {
  var found = Map<Int, Point>(), steps = elapsed.float_seconds() / step_time.float_seconds()
  for roll in rolls {
    length = F64(roll.path.size - 1)
    if steps < length and not found.has(roll.boulder.id) {
      found[roll.boulder.id] = tumble(roll, max(steps, 0.0))
    }

    steps -= length
  }

  found
}

// A boulder crosses each ledge before it drops, so it never cuts through the corner.
fn tumble(roll: Roll, steps: F64) -> Point {
  index = steps.floor().to_int_clamped(0, roll.path.size - 2)
  (from, to) = (layout.center_of(roll.path[index]), layout.center_of(roll.path[index + 1]))
  part = steps - F64(index)
  Point { x: from.x + (to.x - from.x) * part, y: from.y + (to.y - from.y) * part.pow(5.0) }
}
