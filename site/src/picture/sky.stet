// The sky, and the far ranges behind the mountain.
import browser
import ./brush { Pen, scatter }
import ./layout { Point }

// `dusk` goes from 0 in full daylight to 1 at midnight.
pub fn paint(pen: Pen, seconds: F64, dusk: F64) {
  air = pen.create_linear_gradient(0, 0, 0, 430)
  air.add_color_stop(0, "#4f97cf")
  air.add_color_stop(0.6, "#a9d4e6")
  air.add_color_stop(1, "#fbe9cb")
  pen.fill_style = air
  pen.fill_rect(0, 0, layout.width, layout.height)

  sun = Point { x: 130.0, y: 90.0 + dusk * 330.0 }
  brush.glow(pen, "255 244 200", sun, 150.0, 0.75)
  brush.dot(pen, "#fffbe6", sun.x, sun.y, 30.0)
  for index in 0..5 { paint_cloud(pen, index, seconds) }
  paint_range(pen, 3, 310.0, 170.0, "#f4f8fc", "#a3bfd9")
  paint_range(pen, 8, 385.0, 120.0, "#7fa3bf", "#8fb2bf")

  pen.fill_style = "rgb(18 16 58 / {(dusk * 0.8).to_fixed(3)})"
  pen.fill_rect(0, 0, layout.width, layout.height)
  if dusk > 0.0 { paint_stars(pen, dusk) }
}

fn paint_cloud(pen: Pen, index: Int, seconds: F64) {
  laps = F64(index) / 5.0 + 0.12 + seconds * (0.002 + 0.003 * scatter(index))
  x = (laps - laps.floor()) * (layout.width + 240.0) - 120.0
  brush.placed(pen, Point { x, y: 50.0 + 130.0 * scatter(index, 1) }, () => {
    size = 0.6 + 0.6 * scatter(index, 2)
    pen.scale(size, size)
    pen.begin_path()
    pen.round_rect(-70, 0, 140, 26, 13)
    pen.round_rect(-46, -18, 50, 44, 22)
    pen.round_rect(-14, -32, 58, 58, 29)
    brush.fill(pen, "rgb(255 255 255 / 0.7)")
  })
}

fn paint_range(pen: Pen, seed: Int, foot: F64, rise: F64, summit_color: Str, slope_color: Str) {
  brush.join_up(pen, List.filled_by(33, index => {
    ridge = 1.0 - (F64(index) * 0.42 + F64(seed)).sin().abs()
    Point { x: F64(index) * 30.0, y: foot - rise * (0.7 * ridge + 0.3 * scatter(index, seed)) }
  }))

  pen.line_to(layout.width, layout.height)
  pen.line_to(0, layout.height)
  slope = pen.create_linear_gradient(0, foot - rise * 0.75, 0, foot - rise * 0.35)
  slope.add_color_stop(0, summit_color)
  slope.add_color_stop(1, slope_color)
  pen.fill_style = slope
  pen.fill()
}

fn paint_stars(pen: Pen, dusk: F64) {
  for index in 0..70 {
    (x, y) = (layout.width * scatter(index, 4), 150.0 * scatter(index, 5))
    brush.dot(pen, "rgb(255 250 230 / {(dusk * dusk).to_fixed(3)})", x, y, 0.6 + scatter(index, 6))
  }
}
