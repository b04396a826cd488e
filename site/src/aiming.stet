// README.md's rules of aiming. The mouse, a finger or pen, the arrow keys and Hint share one aim.
// This file says which of them has it, and what then makes the move.
import browser
import ./canvas
import ./hint_button
import ./picture/layout { Point }
import ./play
import ./rules/cell { Spot }
import ./rules/game { Day }
import ./rules/lens { Injection }
import ./rules/mountain { Refusal }

// What would happen if the player injected where they're aiming.
pub type Forecast = allowed(Day) | refused(Injection, Refusal)

var aim: Spot? = none

// True from when an arrow key or Hint sets the aim, until a pointer takes it back or a day begins.
var is_held = false

// True from when the mouse aims, until it leaves the picture, or a finger or Hint takes the aim.
var is_hovering = false

// Where the mouse is in the window. The picture can be scrolled under it while it rests.
var mouse: Point? = none

// The cell that the mouse was last seen in, which may be in the sky.
var mouse_cell: Spot? = none

// The name of the mountain that the mouse went down on. A press can open another, by taking the
// focus from a number that's been typed.
var pressed_on: Text? = none

// Making the move

// The preview and the line show this, and `inject` makes it, so they can't disagree.
pub live forecast = if play.can_move { look_ahead() } else { none }

// A hovering mouse injects by clicking, so it gets no button.
pub live has_inject_button = not @is_hovering and @forecast is some(:allowed(_))

fn look_ahead() -> Forecast? {
  injection = Injection { lens: try play.current.lenses.get(play.picked), at: try @aim }
  day = play.current.play(injection) catch reason { return :refused(injection, reason) }
  :allowed(day)
}

pub fn inject() {
  if @forecast is some(:allowed(day)) { play.spend(day) }
}

// On a button or in the number field, Enter and Space are for that control.
pub fn press_key(event: KeyEvent) {
  if canvas.has_focus() {
    if event.shift { return }
    if event.key == " " { event.prevent_default() }
    if event.key is "Enter" | " " { inject() }
  } else if event.key == "Enter" and event.target_is_self and not event.repeat {
    // A mouse can aim while nothing has the focus. A held Enter is left over from a card's button.
    inject()
  }
}

pub fn begin_day() {
  @aim = none
  @is_held = false
}

// The arrow keys and Hint

// Moves the aim, and keeps it in the rock. The first nudge puts it in the mountain's middle.
pub fn nudge(across: Int, up: Int) {
  heights = play.current.mountain.heights()
  wanted = @aim.map(from => Spot { column: from.column + across, row: from.row + up })
    else Spot { column: heights.size / 2, row: 0 }
  column = wanted.column.clamp(0, heights.size - 1)
  @aim = Spot { column, row: wanted.row.clamp(0, heights[column] - 1) }
  @is_held = true
}

// Hint aims at its mark, or at nothing if it has none. Inject then shows even with the mouse on the
// picture, where Hint's scrolling may not leave it.
pub fn take_hint() {
  @aim = hint_button.mark()?.at
  @is_held = true
  @is_hovering = false
}

// An aim that stayed on the mark would preview another lens there, as if that were its place.
pub fn step_off_mark() {
  if @aim == hint_button.mark()?.at { @aim = none }
}

// A scroll by a key or Hint may bring another cell under the mouse, which doesn't count as a move.
pub fn keep_aim_through(scroll: fn()) {
  scroll()
  @mouse_cell = cell_under_mouse()
}

// Pointers

pub fn press(event: PointerEvent) {
  if not is_mouse(event) { touch(event) }
  can_inject = is_mouse(event) and event.button == 0 and play.can_move
  @pressed_on = if can_inject { play.level.name } else { none }
}

// A lifted pen is still tracked, and has to cross the picture to reach the button.
pub fn move(event: PointerEvent) {
  is_lifted_pen = event.pen and event.pressure == 0.0
  if is_mouse(event) { hover(cell_of(event)) } else if not is_lifted_pen { touch(event) }
}

// A click makes the move that's shown, wherever the mouse is. It only aims if there's none.
pub fn release(event: PointerEvent) {
  if @pressed_on.take() != play.level.name { return }
  if @aim is none { aim_in(cell_of(event), is_hovering: true) }
  inject()
}

pub fn cancel() { @pressed_on = none }

// The mouse's own aim goes back to Hint's mark, if there is one. Any other aim stays.
pub fn leave() {
  if @is_hovering and not @is_held { @aim = hint_button.mark()?.at }
  @is_hovering = false
  @mouse_cell = none
}

// After an arrow key or Hint, the mouse takes the aim back only when it comes to another cell.
fn hover(spot: Spot) {
  if @is_held and spot == @mouse_cell { return }
  @mouse_cell = spot
  aim_in(spot, is_hovering: true)
}

// A finger hides the cell that it's on, so it only aims, and Inject makes the move.
fn touch(event: PointerEvent) { aim_in(cell_of(event), is_hovering: false) }

fn aim_in(spot: Spot, is_hovering: Bool) {
  is_in_rock = play.current.mountain.cell(spot.column, spot.row) is not none
  @aim = if is_in_rock { spot } else { none }
  @is_held = false
  @is_hovering = is_hovering
}

// When the player scrolls under a resting mouse, the aim follows to the cell that's now under it.
task follow_scrolling {
  window.on_scroll(_ => if cell_under_mouse() is some(spot) { hover(spot) } else { leave() })
  await until false
}

pub fn track_mouse(event: PointerEvent) {
  @mouse = if is_mouse(event) { place_of(event) } else { none }
}

pub fn lose_mouse() { @mouse = none }

fn cell_under_mouse() -> Spot? {
  place = try @mouse
  if canvas.shows_at(place) { canvas.cell_at(place) } else { none }
}

fn is_mouse(event: PointerEvent) -> Bool { not (event.touch or event.pen) }
fn place_of(event: PointerEvent) -> Point { Point { x: event.client_x, y: event.client_y } }
fn cell_of(event: PointerEvent) -> Spot { canvas.cell_at(place_of(event)) }
