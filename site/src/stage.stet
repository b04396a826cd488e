// The canvas that the mountain is drawn on, and the line beneath it that says what a move would do.
import browser
import ./picture/layout { Point }
import ./picture/picture
import ./picture/preview
import ./play
import ./result { Result }
import ./words

// A mouse aims by hovering and injects by clicking. A finger hides the cell that it's on, so it
// only aims, and a button injects.
var is_hovering = false

// The name of the mountain that the mouse went down on. A press can open another, by taking the
// focus from a number that's been typed.
var pressed_on: Text? = none

pub view Stage() {
  <div class="stage">
    <canvas
      id="mountain"
      tabindex="0"
      role="img"
      aria-label="The mountain in cross section. The arrow keys aim, and Enter injects."
      on.mount={await animate(element)}
      on.pointerdown={press(event)}
      on.pointermove={move(event)}
      on.pointerup={release(event)}
      on.pointercancel={@pressed_on = none}
      on.pointerleave={leave()}
      on.keydown.enter={play.inject()}
      on.keydown.space.prevent={play.inject()}
    ></canvas>
    <Result/>
    <div class="caption">
      <p role="status" class.refused={play.forecast is some(:refused(_, _))}>{guidance()}</p>
      if not @is_hovering and play.forecast is some(:allowed(_)) {
        <button class="primary" on.click={play.inject()}>"Inject"</button>
      }
    </div>
  </div>
}

fn guidance() -> Text {
  match play.forecast {
    some(:allowed(day)) => words.forecast(play.current, day)
    some(:refused(_, reason)) => words.refusal(reason)
    none if play.hint == :dead_end => "This mountain can't be finished from here. Undo a day."
    none if play.hint is some(:other_lens(other)) =>
      words.other_lens(play.current.lenses[play.chosen], other)
    none if play.can_move => "Pick a spot in the rock, and inject magma there."
    none => ""
  }
}

fn follow(event: PointerEvent) {
  @is_hovering = not (event.touch or event.pen)
  spot = layout.spot_at(Point { x: event.x, y: event.y } * (layout.width / event.width))
  is_in_rock = play.current.mountain.cell(spot.column, spot.row) is not none
  play.aim_at(if is_in_rock { spot } else { none })
}

fn press(event: PointerEvent) {
  follow(event)
  can_inject = @is_hovering and event.button == 0 and play.can_move
  @pressed_on = if can_inject { play.level.name } else { none }
}

// A lifted pen is still tracked, and has to cross the picture to reach the button.
fn move(event: PointerEvent) {
  is_lifted_pen = event.pen and event.pressure == 0.0
  if not is_lifted_pen { follow(event) }
}

fn release(event: PointerEvent) {
  if @pressed_on.take() != play.level.name { return }
  follow(event)
  play.inject()
}

fn leave() {
  if @is_hovering { play.drop_aim() }
  @is_hovering = false
}

fn animate(canvas: HTMLCanvasElement) {
  pen = canvas.get_context("2d") else return
  loop {
    now = await Window.next_frame()
    picture.paint(pen, play.scene_now(), now / 1000.0)
    match play.forecast {
      some(:allowed(day)) => preview.paint_allowed(pen, day)
      some(:refused(injection, _)) => preview.paint_refused(pen, injection)
      none => {}
    }

    if play.hint is some(:winning_move(injection)) { preview.paint_hint(pen, injection) }
  }
}
