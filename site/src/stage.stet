// The canvas that the mountain is drawn on, and the line beneath it that says what a move would do.
import browser
import ./aiming
import ./canvas
import ./hint_button
import ./night
import ./picture/picture
import ./picture/preview
import ./play
import ./result { Result }
import ./words

pub view Stage() {
  <div class="stage">
    <canvas
      id={canvas.id}
      tabindex="0"
      role="img"
      aria-label="The mountain in cross section. The arrow keys aim, and Enter injects."
      on.mount={await animate(element)}
      on.pointerdown={aiming.press(event)}
      on.pointermove={aiming.move(event)}
      on.pointerup={aiming.release(event)}
      on.pointercancel={aiming.cancel()}
      on.pointerleave={aiming.leave()}
    ></canvas>
    <Result/>
    <div class="caption" class.ended={play.outcome != :playing}>
      <p role="status" class.refused={aiming.forecast is some(:refused(_, _))}>{guidance()}</p>
      if aiming.has_inject_button {
        <button class="primary" on.click={aiming.inject()}>"Inject"</button>
      }
    </div>
  </div>
}

fn guidance() -> Text {
  match aiming.forecast {
    some(:allowed(day)) => words.forecast(play.current, day)
    some(:refused(_, reason)) => words.refusal(reason)
    none if hint_button.answer == :dead_end => words.dead_end
    none if hint_button.answer is some(:other_lens(other)) =>
      words.other_lens(play.current.lenses[play.picked], other)
    none if play.can_move => words.nothing_aimed
    none => ""
  }
}

fn animate(element: HTMLCanvasElement) {
  pen = element.get_context("2d") else return
  loop {
    now = await Window.next_frame()
    picture.paint(pen, night.scene_now(play.current, is_won: play.outcome == :won), now / 1000.0)
    match aiming.forecast {
      some(:allowed(day)) => preview.paint_allowed(pen, day)
      some(:refused(injection, _)) => preview.paint_refused(pen, injection)
      none => {}
    }

    if hint_button.mark() is some(injection) { preview.paint_hint(pen, injection) }
  }
}
