// A wild mountain is built around a plan for winning it, which has a stroke for each day.
import random { Rng }
import ../boulders { Boulder, Piles, Side }
import ../cell { Spot }
import ../game { Day, Game }
import ../lens { Injection, Lens }
import ./land { Land, is_dip, width }

// A deep stroke goes under the tunnel and mends a sag. A shallow one only lifts the surface.
pub data Stroke { lens: Lens, column: Int, is_deep: Bool }

pub fn Stroke.lift(self, column: Int) -> Int { @lens.thickness(column - @column) }

// At least one stroke is deep, and none lifts the meadow.
pub fn draw(edit rng: Rng, land: Land, lenses: [Lens]) -> List<Stroke> {
  var plan = List<Stroke>()
  deep = rng.below(lenses.size)
  for index, lens in lenses {
    nearest = land.ground.count(ground => ground == :meadow) + lens.radius
    distance = rng.between(nearest, width - 2 - lens.radius)
    column = if land.inward > 0 { distance } else { width - 1 - distance }
    plan.push(Stroke { lens, column, is_deep: index == deep or rng.below(2) == 0 })
  }

  rng.shuffle(edit plan)
  plan
}

// How far each column's tunnels have sunk, which is how far the plan will lift them.
pub fn sags(plan: [Stroke]) -> List<Int> {
  List.filled_by(width, column => plan.sum(stroke => if stroke.is_deep {
    stroke.lift(column)
  } else {
    0
  }))
}

// Stands boulders where the plan would roll each of them, if it were alone, into a dip.
pub fn place_boulders(edit rng: Rng, land: Land, plan: [Stroke], count: Int) -> Piles? {
  var perches = List<(Int, Side)>()
  for column in 0..width {
    if boulders.next_column(land.heights, column, :left) is not none { continue }
    for arrow in Side.all {
      end = rolled(land.heights, plan, column, arrow)
      if is_dip(land.heights, end) and end != column { perches.push((column, arrow)) }
    }
  }

  if perches.size < count { return none }
  var piles = List.filled(width, List<Boulder>())
  for id, (column, arrow) in rng.sample(perches, count) {
    if not piles[column].is_empty() { return none }
    piles[column].push(Boulder { id, arrow })
  }

  piles
}

fn rolled(ground: [Int], plan: [Stroke], start: Int, arrow: Side) -> Int {
  var heights: List<Int> = ground, column = start
  for stroke in plan {
    for offset in -stroke.lens.radius..=stroke.lens.radius {
      heights[stroke.column + offset] += stroke.lens.thickness(offset)
    }

    while boulders.next_column(heights, column, arrow) is some(next) { column = next }
  }

  column
}

// Plays each stroke as deep or as shallow as it will go. Returns none if one fits at no depth.
pub fn carry_out(start: Game, plan: [Stroke]) -> List<Day>? {
  var days = List<Day>(), game = copy start
  for stroke in plan {
    allowed = List
      .filled_by(game.mountain.columns[stroke.column].size, row => Injection {
        lens: stroke.lens,
        at: Spot { column: stroke.column, row },
      })
      .filter(injection => game.mountain.refusal(injection) is none)
    injection = try if stroke.is_deep { allowed.first() } else { allowed.last() }
    day = game.play(injection) catch _ { panic("the injection is allowed") }
    game = day.game
    days.push(day)
  }

  days
}
