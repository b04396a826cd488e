// What grows and stands on the mountain: the meadow, the gentians and the hollows' flags.
import browser
import math { tau }
import ../rules/spring
import ./brush { Pen, scatter }
import ./layout
import ./scene { Scene }

pub fn paint(pen: Pen, scene: Scene, seconds: F64) {
  water = spring.find(scene.game.mountain)
  for column, ground in scene.game.ground {
    breeze = (seconds * 1.6 + F64(column) * 0.7).sin()
    foot = scene.surface(column)
    brush.placed(pen, foot, () => {
      match ground {
        :bare => if has_pine(scene, column) { paint_pine(pen, column, breeze) }
        :meadow => paint_meadow(pen, column, breeze)
        :hollow => paint_flag(pen, foot.y, scene.game.piles[column].size, breeze)
        :flowers => paint_gentians(pen, water?.wets(column) else false, breeze)
      }
    })
  }
}

// Pines keep to the edges of the picture, where they hide nothing that matters.
fn has_pine(scene: Scene, column: Int) -> Bool {
  min(column, scene.game.mountain.width() - 1 - column) < 3
}

fn paint_pine(pen: Pen, column: Int, breeze: F64) {
  size = 0.7 + 0.45 * scatter(column, 9)
  pen.scale(size, size)
  pen.fill_style = "#4a3020"
  pen.fill_rect(-2, -12, 4, 10)
  for tier, color in ["#25583f", "#2e6b49", "#3a7f55"] {
    (hem, reach) = (-10.0 - 12.0 * F64(tier), 16.0 - 3.5 * F64(tier))
    pen.begin_path()
    brush.segment(pen, -reach, hem, 2.0 * reach, 0.0)
    pen.line_to(0.6 * breeze * F64(tier), hem - 24.0)
    brush.fill(pen, color)
  }
}

fn paint_meadow(pen: Pen, column: Int, breeze: F64) {
  for blade in 0..12 {
    root = F64(blade) * 3.3 - 18.0
    tall = 12.0 + 18.0 * scatter(column, blade)
    tip = root + 2.5 * breeze + 8.0 * scatter(blade, column) - 4.0
    pen.begin_path()
    pen.move_to(root, 0)
    pen.quadratic_curve_to(root, -0.6 * tall, tip, -tall)
    brush.stroke(pen, if blade % 2 == 0 { "#3f8f3a" } else { "#7cc94e" }, 2.6)
    if blade % 4 == 1 {
      paint_bloom(pen, ["#ffffff", "#ffd84a", "#ff9ec4"][(column + blade) % 3], tip, -tall, 2.7)
    }
  }
}

fn paint_bloom(pen: Pen, color: Str, x: F64, y: F64, size: F64) {
  for petal in 0..5 {
    angle = tau * F64(petal) / 5.0
    brush.oval(
      pen,
      color,
      x + size * angle.cos(),
      y + size * angle.sin(),
      size,
      size * 0.65,
      tilt: angle,
    )
  }

  brush.dot(pen, "#ffcf5c", x, y, size * 0.55)
}

// Gentians hang their heads until the water reaches them.
fn paint_gentians(pen: Pen, is_wet: Bool, breeze: F64) {
  for (root, tall) in [(-9.0, 34.0), (7.0, 24.0)] {
    pen.begin_path()
    pen.move_to(root, 0)
    if is_wet {
      pen.quadratic_curve_to(root, -0.6 * tall, root + 2.0 * breeze, -tall)
      brush.stroke(pen, "#2f7d3a", 2.6)
      paint_bloom(pen, "#3d3be0", root + 2.0 * breeze, -tall, 5.0)
    } else {
      pen.bezier_curve_to(root - 3.0, -tall, root + 9.0, -1.2 * tall, root + 9.0, -0.6 * tall)
      brush.stroke(pen, "#77702f", 2.6)
      brush.oval(pen, "#584aa8", root + 9.0, -0.55 * tall, 4.0, 6.5)
    }
  }
}

const boulder_height = layout.cell_size.to_int_clamped(0, 999)

// How far a flag's top is above the ground, which is `headroom` from the top of the picture.
fn flag_height(headroom: Int, boulders: Int) -> Int {
  // A flag is never above the picture.
  claim result <= headroom

  // Its cloth is 18 deep, and clears the boulders at its foot wherever there's room.
  claim result == headroom or result - 18 > boulder_height * max(boulders, 1)

  min(27 + boulder_height * max(boulders, 1), headroom)
}

fn paint_flag(pen: Pen, headroom: F64, boulders: Int, breeze: F64) {
  top = -F64(flag_height(headroom.to_int_clamped(0, 999), boulders))
  for x in [-7.0, 7.0, 0.0] { brush.oval(pen, "#e6dcc6", x, -3.0, 5.0, 3.2) }
  pen.begin_path()
  brush.segment(pen, 0.0, -2.0, 0.0, top + 3.0)
  brush.stroke(pen, "#4a3020", 2.6)
  pen.translate(0, top)
  pen.begin_path()
  pen.move_to(1, 0)
  pen.quadratic_curve_to(12, 3.0 - 3.0 * breeze, 25, 9.0 + 2.0 * breeze)
  pen.quadratic_curve_to(12, 14.0 - 3.0 * breeze, 1, 18)
  brush.fill(pen, "#e23b3b")
}
