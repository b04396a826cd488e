// The few strokes that everything is painted with.
import browser
import math { tau }
import ./layout { Point }

pub type Pen = CanvasRenderingContext2D

// A number from 0 to 1 that looks random, and is the same in every frame.
pub fn scatter(a: Int, b: Int = 0) -> F64 {
  wave = (F64(a) * 127.1 + F64(b) * 311.7 + 5.3).sin() * 43758.5453
  wave - wave.floor()
}

pub fn oval(pen: Pen, color: Str, x: F64, y: F64, across: F64, down: F64, tilt: F64 = 0.0) {
  pen.fill_style = color
  pen.begin_path()
  pen.ellipse(x, y, across, down, tilt, 0, tau)
  pen.fill()
}

pub fn dot(pen: Pen, color: Str, x: F64, y: F64, radius: F64) {
  oval(pen, color, x, y, radius, radius)
}

// Adds a straight line to the current path.
pub fn segment(pen: Pen, x: F64, y: F64, across: F64, down: F64) {
  pen.move_to(x, y)
  pen.line_to(x + across, y + down)
}

// Begins a path through the points.
pub fn join_up(pen: Pen, points: [Point]) {
  pen.begin_path()
  for point in points { pen.line_to(point.x, point.y) }
}

pub fn stroke(pen: Pen, color: Str, thickness: F64) {
  pen.stroke_style = color
  pen.line_width = thickness
  pen.stroke()
}

pub fn fill(pen: Pen, color: Str) {
  pen.fill_style = color
  pen.fill()
}

// A round light that fades toward its rim. `rgb` is three numbers, such as "255 120 0".
pub fn glow(pen: Pen, rgb: Str, at: Point, radius: F64, strength: F64) {
  light = pen.create_radial_gradient(at.x, at.y, 0, at.x, at.y, radius)
  light.add_color_stop(0, "rgb({rgb} / {strength.to_fixed(3)})")
  light.add_color_stop(1, "rgb({rgb} / 0)")
  pen.fill_style = light
  pen.fill_rect(at.x - radius, at.y - radius, 2.0 * radius, 2.0 * radius)
}

// Paints with the origin moved to `at`, and then puts the pen back as it was.
pub fn placed(pen: Pen, at: Point, paint: fn()) {
  pen.save()
  pen.translate(at.x, at.y)
  paint()
  pen.restore()
}
