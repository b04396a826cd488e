// The chamber under the mountain, and the lenses that have risen from it.
import browser
import ../rules/cell { Spot }
import ./brush { Pen, scatter }
import ./layout { Point, cell_size, half_cell }
import ./scene { Scene, Swelling }

pub fn paint(pen: Pen, scene: Scene, seconds: F64) {
  paint_chamber(pen, seconds)
  for column, cells in scene.game.mountain.columns {
    for row, cell in cells {
      :magma(day) = cell.rock else continue

      // Each lens is a little cooler than the next day's.
      heat = 1.0 / F64(1 + scene.game.days_gone - day)
      paint_melt(pen, scene.center_of(Spot { column, row }), cell_size, heat, seconds)
    }
  }

  if scene.swelling is some(swelling) {
    paint_feeder(pen, swelling.injection.at, scene.dusk)
    paint_growing_lens(pen, swelling, seconds)
  }
}

// The crack that brings the magma up opens and closes again in one night.
fn paint_feeder(pen: Pen, at: Spot, opening: F64) {
  (x, top) = (layout.middle_of(at.column), layout.floor_of(F64(at.row)))
  brush.join_up(pen, List.filled_by(2 * at.row + 3, step => {
    Point { x: x + 14.0 * scatter(step, at.column) - 7.0, y: top + half_cell * F64(step) }
  }))

  brush.stroke(pen, "#f2591b", 0.1 + 11.0 * opening)
  brush.stroke(pen, "#ffd76a", 0.1 + 4.0 * opening)
}

fn paint_growing_lens(pen: Pen, swelling: Swelling, seconds: F64) {
  injection = swelling.injection
  (floor, thickness) = (layout.floor_of(F64(injection.at.row)), cell_size * swelling.growth)
  for column in injection.first_column()..=injection.last_column() {
    for level in 0..injection.lift(column) {
      center = Point { x: layout.middle_of(column), y: floor - (F64(level) + 0.5) * thickness }
      paint_melt(pen, center, thickness, 1.0, seconds)
    }
  }
}

fn paint_chamber(pen: Pen, seconds: F64) {
  pen.fill_style = "#2a1a24"
  pen.fill_rect(0, layout.base, layout.width, cell_size)
  for depth, color in ["#8f2417", "#e8521c", "#ffab3d"] {
    brush.join_up(pen, List.filled_by(81, step => {
      phase = F64(step) * 0.4 + F64(depth) * 1.7
      ripple = 2.5 * (phase + seconds * 0.8).sin() + 2.0 * (phase * 0.43 - seconds * 0.5).sin()
      Point { x: F64(step) * 12.0, y: layout.base + 10.0 + 10.0 * F64(depth) + ripple }
    }))

    pen.line_to(layout.width, layout.height)
    pen.line_to(0, layout.height)
    brush.fill(pen, color)
  }
}

fn paint_melt(pen: Pen, center: Point, thickness: F64, heat: F64, seconds: F64) {
  churn = (seconds * 1.8 + center.x * 0.021 + center.y * 0.034).sin()
  hue = -4.0 + heat * (27.0 + 5.0 * churn)
  pen.fill_style =
    "hsl({hue.to_fixed(1)} {(55.0 + 45.0 * heat).to_fixed(0)}% {(22.0 + 30.0 * heat).to_fixed(0)}%)"
  pen.fill_rect(center.x - half_cell, center.y - thickness / 2.0, cell_size + 0.5, thickness + 0.5)
  brush.glow(pen, "255 170 50", center, 62.0, 0.3 * heat * heat * thickness / cell_size)
  seed = center.x.to_int_clamped(0, 999)
  for bubble in 0..3 {
    x = center.x + 26.0 * scatter(seed, bubble) - 13.0
    y = center.y + thickness * 0.3 * F64(bubble - 1)
    size = 2.5 + 1.5 * heat * (seconds * 2.0 + x + y * 0.05).sin()
    brush.oval(pen, "rgb(255 230 130 / {(0.8 * heat).to_fixed(2)})", x, y, 1.5 * size, 0.7 * size)
  }
}
