// What the Hint button and the H key do, and how long their answer stays. rules/hints.stet works
// the answer out.
import page
import ./aiming
import ./canvas
import ./play
import ./rules/hints { Hint }
import ./rules/lens { Injection }
import ./scrolling

pub var answer: Hint? = none

pub fn mark() -> Injection? {
  if @answer is some(:winning_move(injection)) { injection } else { none }
}

// A hint aims the picked lens, and leaves the injecting to the player.
pub action press() {
  restart if running

  if not play.can_move { return }
  known = if play.current.days_gone == 0 { some(play.level.opening) } else { none }
  @answer = hints.for_lens(play.current, play.current.lenses[play.picked], known)
  aiming.take_hint()
  await next_draw()
  parts = [mark().map(canvas.box_of), page.rect(".caption p"), page.rect(".caption button")]
  aiming.keep_aim_through(() => scrolling.show(parts))
}

// Call this when a lens of another shape is picked. A dead end is one for every lens, so it stays.
pub fn change_shape() {
  aiming.step_off_mark()
  if @answer != :dead_end { @answer = none }
}

pub fn begin_day() { @answer = none }
