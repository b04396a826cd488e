// Paints a whole frame, from back to front.
import browser
import ./brush { Pen }
import ./layout
import ./magma
import ./rock
import ./scene { Scene }
import ./sky
import ./stones
import ./surface
import ./tunnels
import ./water

pub fn paint(pen: Pen, scene: Scene, seconds: F64) {
  fit_canvas(pen)
  sky.paint(pen, seconds, scene.dusk)
  rock.paint(pen, scene)
  magma.paint(pen, scene, seconds)
  water.paint_vein(pen, scene, seconds)
  tunnels.paint(pen, scene)
  rock.paint_turf(pen, scene)
  water.paint_stream(pen, scene, seconds)
  surface.paint(pen, scene, seconds)
  tunnels.paint_rooms(pen, scene, seconds)
  for (boulder, center) in scene.boulders() { stones.paint(pen, boulder, center) }
}

// Gives the canvas a pixel for each of the screen's, so that lines are sharp at any size.
fn fit_canvas(pen: Pen) {
  canvas = pen.canvas
  across = (F64(canvas.client_width) * window.device_pixel_ratio).to_int_clamped(1, 2400)
  scale = F64(across) / layout.width
  down = (layout.height * scale).to_int_clamped(1, 2400)
  if canvas.width != across { canvas.width = across }
  if canvas.height != down { canvas.height = down }

  pen.set_transform(scale, 0, 0, scale, 0, 0)
  pen.line_cap = :round
  pen.line_join = :round
}
