// The boulders. Each one's body turns as it rolls, while its arrow stays level.
import browser
import math { tau }
import ../rules/boulders { Boulder, Side }
import ./brush { Pen, scatter }
import ./layout { Point }

const radius = 19.0
const corners = 11

pub fn paint(pen: Pen, boulder: Boulder, center: Point) {
  brush.placed(pen, center, () => {
    turn = center.x / radius
    brush.join_up(pen, List.filled_by(corners, corner => {
      angle = turn + tau * F64(corner) / F64(corners)
      Point { x: angle.cos(), y: angle.sin() } * (radius + 0.5 - 2.5 * scatter(boulder.id, corner))
    }))

    pen.close_path()
    shading = pen.create_radial_gradient(-7, -8, 2, 0, 0, radius + 4.0)
    shading.add_color_stop(0, "#9a96a3")
    shading.add_color_stop(1, "#4d4957")
    pen.fill_style = shading
    pen.fill()
    brush.stroke(pen, "#2d2a35", 2.0)
    brush.oval(pen, "#9cb069", 13.0 * turn.cos(), 13.0 * turn.sin(), 2.2, 4.5, tilt: turn)
    paint_arrow(pen, boulder.arrow)
  })
}

fn paint_arrow(pen: Pen, side: Side) {
  pen.scale(side.step, 1)
  pen.begin_path()
  brush.segment(pen, 9.0, 0.0, -18.0, 0.0)
  brush.segment(pen, 9.0, 0.0, -7.0, -7.0)
  brush.segment(pen, 9.0, 0.0, -7.0, 7.0)
  brush.stroke(pen, "white", 3.6)
}
