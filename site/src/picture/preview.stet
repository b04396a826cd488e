// A chalk outline of tomorrow, drawn over today's mountain while the player aims.
import browser
import math { tau }
import ../rules/boulders { Roll }
import ../rules/game { Day }
import ../rules/lens { Injection }
import ../rules/spring
import ./brush { Pen }
import ./layout { Point, cell_size }
import ./rock
import ./scene { Scene }
import ./tunnels

pub fn paint_refused(pen: Pen, injection: Injection) {
  trace_lens(pen, injection)
  brush.fill(pen, "rgb(30 10 20 / 0.35)")
  brush.stroke(pen, "rgb(255 255 255 / 0.45)", 1.5)
  center = layout.center_of(injection.at)
  pen.begin_path()
  brush.segment(pen, center.x - 8.0, center.y - 8.0, 16.0, 16.0)
  brush.segment(pen, center.x - 8.0, center.y + 8.0, 16.0, -16.0)
  brush.stroke(pen, "#ff7a6b", 5.0)
}

// The hint's outline stays where it is while the mouse makes its way there.
pub fn paint_hint(pen: Pen, injection: Injection) {
  trace_lens(pen, injection)
  brush.stroke(pen, "white", 2.0)
  center = layout.center_of(injection.at)
  brush.dot(pen, "white", center.x, center.y, 7.0)
}

pub fn paint_allowed(pen: Pen, day: Day) {
  (injection, skyline) = (day.injection, Scene { game: day.game }.skyline())
  shade_bulge(pen, injection, skyline)
  trace_lens(pen, injection)
  brush.fill(pen, "rgb(255 110 10 / 0.62)")
  brush.stroke(pen, "#ffd76a", 2.0)
  paint_lifted_tunnels(pen, day)

  rock.trace_skyline(
    pen,
    skyline[max(injection.first_column() - 1, 0)..min(injection.last_column() + 2, skyline.size)],
  )
  stroke_chalk(pen, "white")
  if spring.find(day.game.mountain) is some(water) {
    rock.trace_skyline(pen, skyline[water.first_wet..water.last_wet + 1])
    stroke_chalk(pen, "#4fd2ff")
  }

  for roll in day.rolls { paint_trail(pen, roll) }
}

fn shade_bulge(pen: Pen, injection: Injection, skyline: [Point]) {
  pen.begin_path()
  for column in injection.first_column()..=injection.last_column() {
    rise = cell_size * F64(injection.lift(column))
    pen.rect(layout.left_of(column), skyline[column].y, cell_size, rise)
  }

  brush.fill(pen, "rgb(122 82 54 / 0.3)")
}

// A thread ties each tunnel's ghost to where it is today.
fn paint_lifted_tunnels(pen: Pen, day: Day) {
  injection = day.injection
  lifted = day.game.mountain
    .spots(feature => feature.is_tunnel)
    .filter(spot => injection.lift(spot.column) > 0 and spot.row > injection.at.row)
  pen.begin_path()
  for spot in lifted {
    (center, rise) = (layout.center_of(spot), cell_size * F64(injection.lift(spot.column)))
    brush.segment(pen, center.x, center.y + 16.0, 0.0, rise - 16.0)
  }

  brush.stroke(pen, "rgb(255 255 255 / 0.8)", 2.0)
  tunnels.trace_tunnels(pen, lifted.map(layout.center_of), 15.0)
  brush.fill(pen, "rgb(255 255 255 / 0.7)")
}

fn trace_lens(pen: Pen, injection: Injection) {
  pen.begin_path()
  for corner in layout.lens_cells(injection) {
    pen.round_rect(corner.x + 2.0, corner.y + 2.0, cell_size - 4.0, cell_size - 4.0, 5)
  }
}

fn paint_trail(pen: Pen, roll: Roll) {
  points = roll.path.map(layout.center_of)
  brush.join_up(pen, points)
  stroke_chalk(pen, "#ffe14d")
  end = points[points.size - 1]
  pen.begin_path()
  pen.arc(end.x, end.y, 17, 0, tau)
  brush.fill(pen, "rgb(60 55 70 / 0.45)")
  brush.stroke(pen, "#ffe14d", 3.0)
}

// The dark edge keeps the dashes visible against snow and clouds.
fn stroke_chalk(pen: Pen, color: Str) {
  pen.save()
  pen.set_line_dash([5.0, 8.0])
  brush.stroke(pen, "rgb(20 30 60 / 0.55)", 6.0)
  brush.stroke(pen, color, 3.0)
  pen.restore()
}
