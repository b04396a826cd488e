// Asks for a hint, and brings its answer into view.
import page { Rect }
import ./aiming
import ./picture/layout
import ./play
import ./scrolling

pub action ask() {
  restart if running

  if not play.can_move { return }
  play.give_hint()
  aiming.stop_hovering()
  await next_draw()
  scrolling.show([mark(), page.rect(".caption p"), page.rect(".caption button")])
  aiming.rest_mouse()
}

// Where the mark is in the window.
fn mark() -> Rect? {
  some(:winning_move(injection)) = play.hint else return none
  picture = try page.rect("#mountain")
  scale = picture.width / layout.width
  Rect {
    x: picture.x + scale * layout.left_of(injection.first_column()),
    y: picture.y + scale * layout.floor_of(F64(injection.at.row + injection.lens.peak)),
    width: scale * layout.cell_size * F64(2 * injection.lens.radius + 1),
    height: scale * layout.cell_size * F64(injection.lens.peak),
  }
}
