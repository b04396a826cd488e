// The marmot, sitting up, in a space of about one cell around the origin.
import browser
import ./brush { Pen, dot, oval }

const fur = "#a86c3a"
const dark_fur = "#6b3f20"
const pale_fur = "#ecc895"
const black = "#22140c"

pub fn paint(pen: Pen, facing: F64, seconds: F64) {
  pen.scale(1.08 * facing, 1.08)
  oval(pen, dark_fur, -11.0, 9.0, 8.0, 3.5, tilt: 0.7 + 0.2 * (seconds * 3.0).sin())
  oval(pen, dark_fur, 0.0, 5.0, 11.5, 12.0)
  oval(pen, fur, 0.0, 5.0, 10.5, 11.0)
  oval(pen, pale_fur, 2.0, 7.0, 6.0, 8.0)
  for side in [-1.0, 1.0] {
    oval(pen, dark_fur, 1.0 + side * 6.0, 15.5, 4.5, 2.0)
    oval(pen, dark_fur, 2.0 + side * 4.0, 4.0, 3.0, 1.8, tilt: -0.7 * side)
  }

  pen.translate(1.0, -8.0 + 0.6 * (seconds * 2.0).sin())
  paint_head(pen, is_blinking: (seconds * 1.3).sin() > 0.995)
}

fn paint_head(pen: Pen, is_blinking: Bool = false) {
  for side in [-1.0, 1.0] { dot(pen, dark_fur, side * 7.0, -5.5, 2.8) }
  oval(pen, dark_fur, 0.0, 0.0, 9.8, 8.3)
  oval(pen, fur, 0.0, 0.0, 9.0, 7.5)
  oval(pen, pale_fur, 1.5, 3.0, 5.0, 3.6)
  for side in [-1.0, 1.0] {
    oval(pen, black, 1.0 + side * 4.2, -1.8, 1.4, if is_blinking { 0.3 } else { 1.6 })
  }

  oval(pen, black, 1.5, 1.3, 1.9, 1.3)
  pen.fill_style = "white"
  pen.fill_rect(0.1, 4.2, 2.8, 3.2)
}

// A happy marmot whistles, and the notes drift up from her.
pub fn paint_whistle(pen: Pen, seconds: F64) {
  for note in 0..3 {
    cycles = seconds * 0.45 + F64(note) / 3.0
    age = cycles - cycles.floor()
    (x, y) = (6.0 + 12.0 * (age * 6.0 + F64(note)).sin(), -32.0 - 70.0 * age)
    pen.global_alpha = 1.0 - age * age
    oval(pen, "white", x, y, 5.0, 3.8, tilt: -0.4)
    pen.begin_path()
    brush.segment(pen, x + 4.0, y - 16.0, 0.0, 15.0)
    brush.segment(pen, x + 4.0, y - 16.0, 6.0, 5.0)
    brush.stroke(pen, "white", 2.4)
  }
}
