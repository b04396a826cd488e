// The canvas that the mountain is drawn on.
import browser
import ./picture/picture
import ./picture/scene { Scene }
import ./rules/levels

pub view Stage() {
  <div class="stage">
    <canvas
      role="img"
      aria-label="A mountain in cross section"
      on.mount={await animate(element)}
    ></canvas>
  </div>
}

fn animate(canvas: HTMLCanvasElement) {
  pen = canvas.get_context("2d") else return
  loop {
    now = await Window.next_frame()
    picture.paint(pen, Scene { game: levels.all[0].start }, now / 1000.0)
  }
}
