// Every sentence of the line under the picture, and the card's words for what went wrong.
import ./rules/changes { Changes }
import ./rules/game { Day, Game, Mishap }
import ./rules/lens { Lens }
import ./rules/mountain { Refusal }

pub const nothing_aimed = "Pick a spot in the rock, and inject magma there."

pub table refusal(reason: Refusal) -> Str {
  :off_the_edge    => "The whole lens has to fit inside the picture."
  :would_erupt     => "That would erupt. The whole lens needs rock above it."
  :too_high        => "The mountain can't grow any taller there."
  :splits_granite  => "Granite is too hard for magma to get into."
  :scorches_tunnel => "Too close! Magma can't touch a tunnel."
}

pub table mishap(what: Mishap) -> Str {
  :crushed     => "A boulder hit the meadow"
  :flooded     => "The meadow is flooded"
  :out_of_days => "The days have run out"
}

// Hint's two answers that have no mark. For a mark, the line is the forecast of its move.
pub const dead_end = "This mountain can't be finished from here. Undo a day."

pub fn other_lens(picked: Lens, other: Lens) -> Text {
  "The {picked.title} has no good place today. Pick the {other.title}, and ask again."
}

pub fn forecast(before: Game, day: Day) -> Text {
  at = day.injection.at
  depth = before.mountain.columns[at.column].size - at.row
  "{day.injection.lens.title} in column {at.column + 1}, {depth} deep: {effects(before, day).join(", ")}."
}

// "The ground rises" is only said when there's nothing else to say.
fn effects(before: Game, day: Day) -> List<Text> {
  (changes, outcome) = (Changes(before, day), day.game.outcome())
  var found = List<Text>()
  if changes.tunnels.joins { found.push("tunnels join") }
  if changes.tunnels.shears { found.push("a tunnel shears") }
  if changes.boulders_rolling > 0 {
    found.push(changes.boulders_rolling.with_noun("boulder rolls", "boulders roll"))
  }

  if changes.veins.joins { found.push("veins join") }
  if changes.veins.shears { found.push("a vein shears") }
  if changes.spring_moves { found.push("the spring moves") }
  if changes.waters_flowers { found.push("gentians get water") }
  if changes.dries_flowers { found.push("gentians dry out") }
  if outcome == :lost(:crushed) { found.push("the meadow is crushed") }
  if outcome == :lost(:flooded) { found.push("the meadow floods") }
  if found.is_empty() { found.push("the ground rises") }
  found
}
