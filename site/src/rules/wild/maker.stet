// Makes the wild mountains. Nothing goes in but a grade and a number.
//
// Players share mountains by name, so any change to what's drawn from the generator, or to its
// order, here or in this folder's other files, changes mountains that they know.
import random { Rng }
import ../boulders { Side }
import ../game { Game }
import ../lens { Injection, Lens }
import ../levels { Level }
import ./fair { is_fair, needs_every_day, opens_a_win }
import ./grades { Grade, Wild }
import ./land { Land }
import ./plan
import ./underground { Dig }

// What a mountain is to have. It's settled before the first attempt, or else the kinds that are
// easiest to make would crowd out the rest.
data Recipe { lenses: List<Lens>, meadow: Side, boulders: Int }

table advice(grade: Grade) -> Str {
  :gentle => "One lens has to do it all, and few places will serve."
  :steep  => "It can be done in two days, and no fewer."
  :sheer  => "It can be done in three days, and no fewer."
}

pub fn level(wild: Wild) -> Level {
  claim result.start.lenses.size == wild.grade.days and result.start.days_gone == 0
  claim needs_every_day(result.start) and opens_a_win(result.start, result.opening)

  var rng = random.stream(wild.grade.days, wild.number)
  recipe = draw_recipe(edit rng, wild.grade)
  loop {
    (start, opening) = attempt(edit rng, recipe) else continue
    if is_fair(start, opening) {
      return Level { name: wild.name(), advice: advice(wild.grade), start, opening }
    }
  }
}

fn draw_recipe(edit rng: Rng, grade: Grade) -> Recipe {
  var lenses = List<Lens>()
  for _ in 0..grade.days { lenses.push(Lens.all[rng.below(Lens.all.size)]) }
  Recipe {
    lenses: lenses.sorted_by(lens => lens.cells),
    meadow: Side.all[rng.below(2)],
    boulders: rng.between(1, 2),
  }
}

// Sets the scene and plays the plan, and then asks the player for whatever came of it.
fn attempt(edit rng: Rng, recipe: Recipe) -> (Game, Injection)? {
  land = try Land.random(edit rng, recipe.meadow)
  strokes = plan.draw(edit rng, land, recipe.lenses)
  piles = try plan.place_boulders(edit rng, land, strokes, recipe.boulders)
  dig = try Dig(edit rng, land, strokes)
  var start = Game { mountain: dig.mountain, piles, ground: land.ground, lenses: recipe.lenses }
  days = try plan.carry_out(start, strokes)
  end = days[days.size - 1].game
  for column, pile in end.piles {
    if not pile.is_empty() { start.ground[column] = :hollow }
  }

  if end.is_crushed or not end.rooms_joined().is_complete() { return none }
  (start, days[0].injection)
}
