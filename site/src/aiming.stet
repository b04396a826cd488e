// How a pointer aims and injects. A mouse aims by hovering and injects by clicking. A finger hides
// the cell that it's on, so it only aims, and a button injects.
import browser
import ./canvas
import ./picture/layout { Point }
import ./play
import ./rules/cell { Spot }

pub var is_hovering = false

// Where the mouse is in the window. The picture can be scrolled under it while it rests.
var mouse: Point? = none

// The cell that the mouse was last seen in, which may be in the sky.
var mouse_cell: Spot? = none

// The name of the mountain that the mouse went down on. A press can open another, by taking the
// focus from a number that's been typed.
var pressed_on: Text? = none

task follow_scrolling {
  window.on_scroll(_ => if cell_under_mouse() is some(spot) { hover(spot) } else { leave() })
  await until false
}

pub fn track_mouse(event: PointerEvent) {
  @mouse = if is_mouse(event) { place_of(event) } else { none }
}

pub fn lose_mouse() { @mouse = none }

// Call this once the page has scrolled by itself, so that it isn't taken for a move of the mouse.
pub fn rest_mouse() { @mouse_cell = cell_under_mouse() }

// Inject then shows even with the mouse on the picture, where Hint's scrolling may not leave it.
pub fn stop_hovering() { @is_hovering = false }

pub fn press(event: PointerEvent) {
  if not is_mouse(event) { touch(event) }
  can_inject = is_mouse(event) and event.button == 0 and play.can_move
  @pressed_on = if can_inject { play.level.name } else { none }
}

// A lifted pen is still tracked, and has to cross the picture to reach the button.
pub fn move(event: PointerEvent) {
  is_lifted_pen = event.pen and event.pressure == 0.0
  if is_mouse(event) { hover(canvas.cell_at(place_of(event))) } else if not is_lifted_pen { touch(event) }
}

// A click makes the move that's shown, wherever the mouse is. It only aims if there's none.
pub fn release(event: PointerEvent) {
  if @pressed_on.take() != play.level.name { return }
  if play.aim is none { aim_in(canvas.cell_at(place_of(event)), is_hovering: true) }
  play.inject()
}

pub fn cancel() { @pressed_on = none }

pub fn leave() {
  if @is_hovering and not play.is_aim_held { play.drop_aim() }
  @is_hovering = false
  @mouse_cell = none
}

fn hover(spot: Spot) {
  if play.is_aim_held and spot == @mouse_cell { return }
  @mouse_cell = spot
  aim_in(spot, is_hovering: true)
}

fn touch(event: PointerEvent) { aim_in(canvas.cell_at(place_of(event)), is_hovering: false) }

fn aim_in(spot: Spot, is_hovering: Bool) {
  @is_hovering = is_hovering
  is_in_rock = play.current.mountain.cell(spot.column, spot.row) is not none
  play.aim_at(if is_in_rock { spot } else { none })
}

fn is_mouse(event: PointerEvent) -> Bool { not (event.touch or event.pen) }
fn place_of(event: PointerEvent) -> Point { Point { x: event.client_x, y: event.client_y } }

fn cell_under_mouse() -> Spot? {
  place = try @mouse
  if not canvas.shows_at(place) { return none }
  canvas.cell_at(place)
}
