// The sentences that tell the player what a move would do, and what went wrong.
import ./rules/game { Day, Game, Mishap }
import ./rules/mountain { Refusal }
import ./rules/spring

pub table refusal(reason: Refusal) -> Str {
  :off_the_edge    => "The whole lens has to fit inside the picture."
  :would_erupt     => "That would erupt. The whole lens needs rock above it."
  :too_high        => "The mountain can't grow any taller there."
  :splits_granite  => "Granite is too hard for magma to get into."
  :scorches_tunnel => "Too close! Magma can't touch a tunnel."
}

pub table mishap(what: Mishap) -> Str {
  :crushed     => "A boulder hit the meadow"
  :flooded     => "The meadow is flooded"
  :out_of_days => "The days have run out"
}

pub fn forecast(before: Game, day: Day) -> Text {
  at = day.injection.at
  depth = before.mountain.columns[at.column].size - at.row
  "{day.injection.lens.title} in column {at.column + 1}, {depth} deep: {effects(before, day).join(", ")}."
}

fn effects(before: Game, day: Day) -> List<Text> {
  var found = List<Text>()
  gain = day.game.burrow().size - before.burrow().size
  if gain > 0 { found.push("tunnels join") }
  if gain < 0 { found.push("a tunnel shears") }

  rolling = Set.of(day.rolls.map(roll => roll.boulder.id)).size
  if rolling > 0 {
    found.push(rolling.with_noun("boulder rolls", "boulders roll"))
  }

  if spring_column(before) != spring_column(day.game) { found.push("the spring moves") }
  if day.game.outcome() == :lost(:crushed) { found.push("the meadow is crushed") }
  if day.game.outcome() == :lost(:flooded) { found.push("the meadow floods") }
  if found.is_empty() { found.push("the ground rises") }
  found
}

fn spring_column(game: Game) -> Int? { spring.find(game.mountain)?.outlet.column }
