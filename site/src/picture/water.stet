// The vein in the rock, the spring that it feeds, and the stream that runs from there.
import browser
import ../rules/spring
import ./brush { Pen, scatter }
import ./rock
import ./scene { Scene }
import ./tunnels { trace_passage }

const blue = "#2fa8f5"
const foam = "#dff4ff"

pub fn paint_vein(pen: Pen, scene: Scene, seconds: F64) {
  water = spring.find(scene.game.mountain) else return
  cells = scene.game.mountain.spots(feature => feature.is_vein).map(spot => scene.center_of(spot))
  trace_passage(pen, cells, 13.0)
  brush.fill(pen, "#24405e")
  trace_passage(pen, cells, 10.0)
  brush.fill(pen, "#6f8296")
  trace_passage(pen, water.vein.map(spot => scene.center_of(spot)), 10.0)
  brush.fill(pen, blue)

  brush.join_up(pen, [scene.center_of(water.outlet), scene.surface(water.outlet.column)])
  stroke_current(pen, 6.0, -seconds)
  source = scene.center_of(water.vein[0])
  brush.dot(pen, "#24405e", source.x, source.y, 18.0)
  brush.dot(pen, blue, source.x, source.y, 15.0)
  brush.glow(pen, "255 255 255", source, 12.0 + 3.0 * (seconds * 3.0).sin(), 1.0)
}

pub fn paint_stream(pen: Pen, scene: Scene, seconds: F64) {
  water = spring.find(scene.game.mountain) else return
  (skyline, mouth) = (scene.skyline(), water.outlet.column)
  rock.trace_skyline(pen, skyline[water.first_wet..mouth + 1])
  stroke_current(pen, 9.0, seconds)
  if water.last_wet > mouth {
    rock.trace_skyline(pen, skyline[mouth..water.last_wet + 1])
    stroke_current(pen, 9.0, -seconds)
  }

  brush.placed(pen, skyline[mouth], () => paint_fountain(pen, seconds))
}

// The ripples run along the path as `drift` falls, and back along it as `drift` rises.
fn stroke_current(pen: Pen, thickness: F64, drift: F64) {
  brush.stroke(pen, blue, thickness)
  pen.save()
  pen.set_line_dash([5.0, 15.0])
  pen.line_dash_offset = drift * 28.0
  brush.stroke(pen, foam, 2.0)
  pen.restore()
}

fn paint_fountain(pen: Pen, seconds: F64) {
  for drop in 0..18 {
    cycles = seconds * 0.9 + F64(drop) / 18.0
    age = cycles - cycles.floor()
    (reach, leap) = (36.0 * scatter(drop) - 18.0, 90.0 + 50.0 * scatter(drop, 1))
    brush.dot(
      pen,
      if drop % 3 == 0 { foam } else { "#1587dd" },
      reach * age,
      -leap * age * (1.0 - age),
      2.8,
    )
  }
}
