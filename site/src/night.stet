// Plays out the night after an injection, and says what the picture shows at each moment. A day
// takes effect at once, so stopping its night partway loses nothing.
import ./picture/homecoming { Homecoming }
import ./picture/replay { Replay }
import ./picture/scene { Scene }
import ./rules/game { Game }

// It's none once the last boulder has stopped.
pub var playing_out: Replay? = none

var scene_began = Clock.monotonic()

pub action play_out(events: Replay) {
  restart if running

  set_scene(events)
  await sleep(replay.swelling_time)
  for roll in events.day.rolls { await sleep(replay.step_time * (roll.path.size - 1)) }
  set_scene(none)
}

pub fn stop() {
  play_out.stop()
  set_scene(none)
}

fn set_scene(take events: Replay?) {
  @playing_out = events
  @scene_began = Clock.monotonic()
}

pub fn scene_now(game: Game, is_won: Bool) -> Scene {
  elapsed = Clock.monotonic() - @scene_began
  if @playing_out is some(events) { return events.scene(elapsed) }
  Scene { game, homecoming: if is_won { Homecoming(game, elapsed) } else { none } }
}
