// The mountain's layers, hatched as on a geologist's chart, and the turf that covers them.
import browser
import ../rules/cell { Rock, Spot }
import ./brush { Pen, scatter, segment }
import ./layout { Point, cell_size, half_cell }
import ./scene { Scene }

// Each step in the skyline is rounded over this much of the columns on both sides.
const shoulder = 13.0

// A hue, a saturation and a lightness.
table color_of(rock: Rock) -> (Int, Int, F64) {
  :soil      => (26, 36, 35.0)
  :sandstone => (37, 56, 62.0)
  :clay      => (14, 42, 51.0)
  :limestone => (44, 20, 66.0)
  :shale     => (168, 15, 44.0)
  :slate     => (228, 18, 37.0)
  :granite   => (325, 22, 66.0)
  :magma(_)  => (8, 62, 29.0)
}

pub fn paint(pen: Pen, scene: Scene) {
  pen.save()
  trace_skyline(pen, scene.skyline())
  pen.line_to(layout.width, layout.height)
  pen.line_to(0, layout.height)
  brush.fill(pen, "hsl(26 36% 35%)")
  pen.clip()
  for column in 0..scene.game.mountain.width() { paint_column(pen, scene, column) }
  pen.fill_style = "rgb(18 16 58 / {(scene.dusk * 0.45).to_fixed(3)})"
  pen.fill_rect(0, 0, layout.width, layout.height)
  pen.restore()
}

pub fn paint_turf(pen: Pen, scene: Scene) {
  trace_skyline(pen, scene.skyline())
  brush.stroke(pen, "rgb(40 50 25 / 0.35)", 11.0)
  turf = pen.create_linear_gradient(0, layout.floor_of(12.0), 0, layout.floor_of(6.0))
  turf.add_color_stop(0.04, "#fbfdff")
  turf.add_color_stop(0.14, "#9db56a")
  turf.add_color_stop(1, "#62a844")
  pen.stroke_style = turf
  pen.line_width = 8
  pen.stroke()
}

// Begins a path along the tops of some neighboring columns.
pub fn trace_skyline(pen: Pen, tops: [Point]) {
  pen.begin_path()
  pen.move_to(tops[0].x - half_cell, tops[0].y)
  for index in 1..tops.size {
    (from, to, edge) = (tops[index - 1].y, tops[index].y, tops[index].x - half_cell)
    pen.line_to(edge - shoulder, from)
    pen.bezier_curve_to(edge + 4.0, from, edge - 4.0, to, edge + shoulder, to)
  }

  last = tops[tops.size - 1]
  pen.line_to(last.x + half_cell, last.y)
}

fn paint_column(pen: Pen, scene: Scene, column: Int) {
  // A cell's grain goes by its place among the old rocks, so it stays the same when it's lifted.
  var layer = 0
  for row, cell in scene.game.mountain.columns[column] {
    if cell.rock is not :magma(_) { layer += 1 }
    paint_cell(pen, cell.rock, scene.center_of(Spot { column, row }), scatter(column, layer))
  }
}

fn paint_cell(pen: Pen, rock: Rock, center: Point, grain: F64) {
  (x, y) = (center.x - half_cell, center.y - half_cell)
  (hue, saturation, lightness) = color_of(rock)
  pen.fill_style = "hsl({hue} {saturation}% {(lightness - 2.0 + 4.0 * grain).to_fixed(1)}%)"
  pen.fill_rect(x, y, cell_size + 1.0, cell_size + 1.0)
  pen.fill_style = "rgb(30 15 20 / 0.1)"
  pen.fill_rect(x, y, 1, cell_size)
  pen.fill_rect(x, y + cell_size, cell_size, 1)
  pen.begin_path()
  hatch(pen, rock, x + 6.0 * grain, y)
  brush.stroke(pen, if rock == :granite { "#6b3f5c" } else { "rgb(30 15 20 / 0.16)" }, 2.0)
}

fn hatch(pen: Pen, rock: Rock, x: F64, y: F64) {
  for (across, down) in [(6.0, 9.0), (21.0, 20.0), (9.0, 31.0)] {
    (left, top) = (x + across, y + down)
    match rock {
      :soil | :magma(_) => segment(pen, left, top, 2.0, 1.0)
      :sandstone => {
        segment(pen, left, top, 0.5, 0.0)
        segment(pen, left + 9.0, top + 3.0, 0.5, 0.0)
      }
      :clay => segment(pen, left, top, 6.0, 0.0)
      :limestone => {
        segment(pen, left - 3.0, top + 3.0, 14.0, 0.0)
        segment(pen, left + 4.0, top - 3.0, 0.0, 6.0)
      }
      :shale => segment(pen, left - 3.0, top, 14.0, 0.0)
      :slate => segment(pen, left, top + 3.0, 9.0, -6.0)
      :granite => {
        segment(pen, left, top, 8.0, 0.0)
        segment(pen, left + 4.0, top - 4.0, 0.0, 8.0)
      }
    }
  }
}
