// Makes the wild mountains. Nothing goes in but a grade and a number.
//
// Players share mountains by name, so any change to what's drawn from the generator, or to its
// order, here or in this folder's other files, changes mountains that they know.
import random { Rng }
import ../boulders { Side }
import ../cell { Feature, Spot }
import ../game { Game }
import ../lens { Injection, Lens }
import ../levels { Level }
import ../solver { opens_a_win }
import ../spring
import ./fair { is_fair, needs_every_day }
import ./grades { Grade, Wild }
import ./land { Land, width }
import ./plan { Stroke }
import ./underground { Dig }

// What a mountain is to have. It's settled before the first attempt, or else the kinds that are
// easiest to make would crowd out the rest.
data Recipe {
  lenses: List<Lens>,
  meadow: Side,
  boulders: Int,
  room: Feature?,
  has_spring: Bool,
  granite: Granite?,
}

// A footing lies in the bottom row under a sag, so that the deepest injection won't do.
type Granite = footing | anywhere

// A recipe takes one item from each of these.
const rooms: List<Feature?> = [none, none, :pup, :larder]
const granites: List<Granite?> = [none, none, :footing, :footing, :anywhere]

const vein_tries = 40

table advice(grade: Grade) -> Str {
  :gentle => "One lens has to do it all, and few places will serve."
  :steep  => "It can be done in two days, and no fewer."
  :sheer  => "It can be done in three days, and no fewer."
}

export fn level(wild: Wild) -> Level {
  claim result.start.lenses.size == wild.grade.days and result.start.days_gone == 0
  claim needs_every_day(result.start) and opens_a_win(result.start, result.opening)

  var rng = random.stream(wild.grade.days, wild.number)
  recipe = draw_recipe(edit rng, wild.grade)
  loop {
    (start, opening) = attempt(edit rng, recipe) else continue
    if is_fair(start, opening) {
      return Level { name: wild.name(), advice: advice(wild.grade), start, opening, wild }
    }
  }
}

fn draw_recipe(edit rng: Rng, grade: Grade) -> Recipe {
  var lenses = List<Lens>()
  for _ in 0..grade.days { lenses.push(Lens.all[rng.below(Lens.all.size)]) }
  Recipe {
    lenses: lenses.sorted_by(lens => lens.cells),
    meadow: Side.all[rng.below(2)],
    boulders: rng.between(1, 2),
    room: rooms[rng.below(rooms.size)],
    has_spring: rng.below(5) < 2,
    granite: granites[rng.below(granites.size)],
  }
}

// Most attempts come to nothing, so the cheap parts go first.
fn attempt(edit rng: Rng, recipe: Recipe) -> (Game, Injection)? {
  claim if result is some((start, _)) { start.lenses == recipe.lenses and start.days_gone == 0 }

  land = try Land.random(edit rng, recipe.meadow)
  strokes = plan.draw(edit rng, land, recipe.lenses)
  piles = try plan.place_boulders(edit rng, land, strokes, recipe.boulders)
  var dig = try Dig(edit rng, land, strokes, recipe.room)
  if recipe.granite is some(kind) {
    dig = try dig.with_granite(try granite_corner(edit rng, kind, strokes))
  }

  scene = Game { mountain: dig.mountain, piles, ground: land.ground, lenses: recipe.lenses }
  if not recipe.has_spring { return with_goals(scene, strokes) }

  // Few veins lead anywhere, and they're cheaper to try than the rest of a mountain.
  for _ in 0..vein_tries {
    watered = dig.with_vein(edit rng) else continue
    if with_goals(Game { ..copy scene, mountain: watered.mountain }, strokes) is some(found) {
      return found
    }
  }

  none
}

fn granite_corner(edit rng: Rng, kind: Granite, strokes: [Stroke]) -> Spot? {
  match kind {
    :anywhere => Spot { column: rng.below(width), row: rng.between(1, 6) }
    :footing => {
      // Only the granite's low end is under the lens, which then fits one row up.
      stroke = try strokes.first_where(stroke => stroke.is_deep)
      reach = stroke.lens.radius
      Spot { column: stroke.column + [-reach - 3, reach][rng.below(2)], row: 0 }
    }
  }
}

// Plays the plan, and then asks the player for whatever came of it: a flag goes where each boulder
// stopped, and gentians where the water came. Returns the game and the plan's first move.
fn with_goals(scene: Game, strokes: [Stroke]) -> (Game, Injection)? {
  days = try plan.carry_out(scene, strokes)
  end = days[days.size - 1].game
  var ground = scene.ground
  for column, pile in end.piles {
    if not pile.is_empty() { ground[column] = :hollow }
  }

  if spring.find(scene.mountain) is some(before) and spring.find(end.mountain) is some(after) {
    beds = List
      .filled_by(width, column => column)
      .filter(column => after.wets(column) and not before.wets(column))
      .filter(column => ground[column] == :bare and scene.piles[column].is_empty())
    lowest = try beds.min_by(column => scene.mountain.columns[column].size)
    for column in beds {
      if column == lowest or column == lowest + 1 { ground[column] = :flowers }
    }
  }

  if Game { ..end, ground }.outcome() != :won { return none }
  (Game { ..scene, ground }, days[0].injection)
}
