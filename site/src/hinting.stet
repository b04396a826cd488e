// Asks for a hint, and brings its answer into view.
import page { Rect }
import ./aiming
import ./canvas
import ./play
import ./scrolling

pub action ask() {
  restart if running

  if not play.can_move { return }
  play.give_hint()
  aiming.stop_hovering()
  await next_draw()
  scrolling.show([mark(), page.rect(".caption p"), page.rect(".caption button")])
  aiming.rest_mouse()
}

// Where the mark is in the window.
fn mark() -> Rect? {
  some(:winning_move(injection)) = play.hint else return none
  canvas.box_of(injection)
}
