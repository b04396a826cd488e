// The tunnels, which are lit as far as the marmot can walk, and those who live in them.
import browser
import math { pi }
import ./brush { Pen }
import ./homecoming { Homecoming }
import ./layout { Point, cell_size, half_cell }
import ./marmot
import ./scene { Scene }

const wall = "#3a2418"
const lit = "#ffe9b8"
const unlit = "#1a1114"

pub fn paint(pen: Pen, scene: Scene) {
  cells = scene.game.mountain.spots(feature => feature.is_tunnel).map(spot => scene.center_of(spot))
  trace_tunnels(pen, cells, 18.0)
  brush.fill(pen, wall)
  trace_tunnels(pen, cells, 14.5)
  brush.fill(pen, unlit)
  trace_tunnels(pen, scene.game.burrow().map(spot => scene.center_of(spot)), 14.5)
  brush.fill(pen, lit)
}

// The same as a passage, but four cells in a square are one chamber. It narrows and closes with the
// bridges above and below it.
pub fn trace_tunnels(pen: Pen, centers: [Point], radius: F64) {
  trace_passage(pen, centers, radius)
  uppers = centers.filter(center => centers.any(other => is_just_below(other - center)))
  for upper in uppers {
    for other in uppers {
      gap = other - upper
      if is_bridged(gap, radius) {
        pen.rect(upper.x, max(upper.y, other.y), cell_size, cell_size - gap.y.abs())
      }
    }
  }
}

// Begins a path with a rounded square for each cell, and a bridge wherever two share an edge. As
// two cells slide past each other, their bridge narrows and then closes.
pub fn trace_passage(pen: Pen, centers: [Point], radius: F64) {
  pen.begin_path()
  for center in centers {
    pen.round_rect(center.x - radius, center.y - radius, 2.0 * radius, 2.0 * radius, radius * 0.7)
    for other in centers {
      gap = other - center
      if is_bridged(gap, radius) {
        pen.rect(center.x, max(center.y, other.y) - radius, cell_size, 2.0 * radius - gap.y.abs())
      } else if is_just_below(gap) {
        pen.rect(center.x - radius, center.y, 2.0 * radius, cell_size)
      }
    }
  }
}

// `gap` leads from one cell's middle to another's. A bridge runs to the right.
fn is_bridged(gap: Point, radius: F64) -> Bool {
  (gap.x - cell_size).abs() < 1.0 and gap.y.abs() < radius
}

fn is_just_below(gap: Point) -> Bool { gap.x.abs() < 1.0 and (gap.y - cell_size).abs() < 1.0 }

pub fn paint_rooms(pen: Pen, scene: Scene, seconds: F64) {
  burrow = scene.game.burrow()
  for room in scene.game.rooms() {
    brush.placed(pen, scene.center_of(room), () => {
      match scene.game.mountain.feature(room.column, room.row) {
        :pup if scene.homecoming is none => paint_pup(pen, -1.0, seconds)
        :larder => paint_larder(pen)
        :door => paint_door(pen, burrow.has(room))
        else => {}
      }
    })
  }

  if scene.homecoming is some(family) {
    paint_homecoming(pen, family, seconds)
  } else {
    den = scene.center_of(scene.game.den())
    facing = if den.x > layout.width / 2.0 { -1.0 } else { 1.0 }
    brush.placed(pen, den, () => marmot.paint(pen, facing, seconds))
  }
}

fn paint_homecoming(pen: Pen, family: Homecoming, seconds: F64) {
  hop = Point {
    y: if family.is_outside { -9.0 * (seconds * 5.0).sin().abs() } else { 0.0 },
    x: 0.0,
  }

  if family.pup is some(pup) {
    brush.placed(pen, pup.at, () => paint_pup(pen, pup.facing, seconds))
  }

  brush.placed(pen, family.marmot.at + hop, () => marmot.paint(pen, family.marmot.facing, seconds))
  if family.is_outside {
    brush.placed(pen, family.marmot.at, () => marmot.paint_whistle(pen, seconds))
  }
}

fn paint_pup(pen: Pen, facing: F64, seconds: F64) {
  pen.translate(0, 3)
  pen.scale(0.72, 0.72)
  marmot.paint(pen, facing, seconds * 1.7)
}

fn paint_larder(pen: Pen) {
  for index, (x, y) in [(-8.0, 9.0), (0.0, 9.0), (8.0, 9.0), (-4.0, 2.0), (4.0, 2.0), (0.0, -5.0)] {
    brush.dot(pen, if index % 2 == 0 { "#e5484d" } else { "#7a6ff0" }, x, y, 4.8)
    brush.dot(pen, "rgb(255 255 255 / 0.6)", x - 1.5, y - 1.5, 1.2)
  }

  brush.oval(pen, "#62a844", 5.0, -10.0, 5.0, 2.2, tilt: -0.5)
}

// The door is a shaft that opens through the turf, under an arch of earth.
fn paint_door(pen: Pen, is_lit: Bool) {
  paint_arch(pen, "#8a6038", 23.0, 4.0)
  paint_arch(pen, wall, 18.0, half_cell)
  paint_arch(pen, if is_lit { lit } else { unlit }, 14.5, half_cell + 2.0)
}

fn paint_arch(pen: Pen, color: Str, radius: F64, depth: F64) {
  pen.begin_path()
  pen.arc(0, -half_cell, radius, pi, 0)
  pen.line_to(radius, depth - half_cell)
  pen.line_to(-radius, depth - half_cell)
  brush.fill(pen, color)
}
