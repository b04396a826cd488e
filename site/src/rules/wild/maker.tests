// These check README.md's rules on the mountains themselves, and don't use fair.stet.
import codec
import sha256
import ../boulders
import ../hints { hinted_endings }
import ../solver { every_day }
import ../spring

fn expect_fair_start(start: Game) {
  (heights, ground) = (start.mountain.heights(), start.ground)
  expect heights.size == 24 and ground.size == 24 and start.outcome() == :playing
  var piles = start.piles
  expect boulders.settle(heights, edit piles).is_empty()

  expect start.mountain.spots(feature => feature == :den).size == 1
  [door] = start.mountain.spots(feature => feature == :door) else panic("there isn't one door")
  expect ground[door.column] == :meadow and door.row == heights[door.column] - 1
  expect not start.burrow().has(door)

  water = spring.find(start.mountain)
  sources = start.mountain.spots(feature => feature == :source)
  expect sources.size == if ground.has(:flowers) { 1 } else { 0 }
  for column, kind in ground {
    if kind is :meadow | :flowers {
      expect water?.wets(column) != true and piles[column].is_empty()
    }

    if kind == :hollow {
      for beside in [column - 1, column + 1] { expect heights[beside] > heights[column] }
      for near in column - 1..=column + 1 { expect piles[near].is_empty() }
    }
  }

  // The picture tells boulders by their ids.
  ids = piles.flat_map(pile => pile.map(boulder => boulder.id))
  expect ids.size > 0 and Set.of(ids).size == ids.size
}

fn expect_hints_to_win(made: Level) {
  endings = hinted_endings(made, made.start)
  expect endings.size > 0
  for game in endings { expect game.outcome() == :won and game.lenses.is_empty() }
}

fn expect_few_wins(start: Game) {
  days = every_day(start)
  expect 1 <= days.count(day => day.game.outcome() == :won) <= days.size / 5
}

test "every wild mountain begins fairly, and is won by its hints on its last day" {
  set_time_limit(5m)
  grade = each(Grade.all)
  for wild in each(grade.mountains().chunks(111).list()) {
    made = level(wild)
    expect made.name == wild.name() and made.start.lenses.size == grade.days
    expect_fair_start(made.start)
    expect_hints_to_win(made)
    if grade == :gentle { expect_few_wins(made.start) }
  }
}

fn can_win_within(game: Game, days: Int) -> Bool {
  if game.outcome() != :playing { return game.outcome() == :won }
  days > 0 and every_day(game).any(day => can_win_within(day.game, days - 1))
}

test "with every lens tried at every cell, no mountain is won before its last day" {
  set_time_limit(120s)
  wild = Wild { grade: each(Grade.all), number: each(1, 2, 500, 999) }
  expect not can_win_within(level(wild).start, wild.grade.days - 1)
}

fn first_hundred(grade: Grade) -> List<Game> {
  grade.mountains()[..100].map(wild => level(wild).start)
}

fn can_win_from_the_bottom(game: Game) -> Bool {
  if game.outcome() != :playing { return game.outcome() == :won }
  for lens in Set.of(game.lenses) {
    for column in 0..24 {
      day = game.play(Injection { lens, at: Spot { column, row: 0 } }) catch _ { continue }
      if can_win_from_the_bottom(day.game) { return true }
    }
  }

  false
}

fn kinds(starts: [Game]) -> List<Int> {
  [
    starts.count(start => spring.find(start.mountain) is not none and start.ground.has(:flowers)),
    starts.count(
      start => start.mountain.columns.any(cells => cells.any(cell => cell.rock == :granite))
    ),
    starts.count(start => start.mountain.spots(feature => feature is :pup | :larder).size > 0),
    starts.count(start => start.boulders_safe().total >= 2),
    starts.count(start => start.ground[0] == :meadow),
    starts.count(start => start.ground[23] == :meadow),
    starts.count(start => not can_win_from_the_bottom(start)),
  ]
}

test "the first hundred of a grade differ in skyline, use every lens, and have 20 of each kind" {
  set_time_limit(120s)
  starts = first_hundred(each(Grade.all))
  expect Set.of(starts.map(start => start.mountain.heights())).size == 100
  expect Set.of(starts.flat_map(start => start.lenses)).size == 3
  for count in kinds(starts) { expect count >= 20 }
}

// All that decides how a mountain plays.
fn description(start: Game) -> Text {
  var text = start.lenses.map(lens => lens.name).join(" ")
  for column, cells in start.mountain.columns {
    text.add("\n{start.ground[column].name}")
    for cell in cells { text.add(" {cell.feature.name}/{cell.rock == :granite}") }
    for boulder in start.piles[column] { text.add(" {boulder.arrow.name}") }
  }

  text
}

fn fingerprint(grade: Grade, third: Int) -> Text {
  var hash = sha256.Sha256()
  for wild in grade.mountains()[333 * third..333 * (third + 1)] {
    hash.add(description(level(wild).start))
  }

  codec.hex(hash.digest()[..6])
}

// Players' links and saved progress rely on these. If the test fails, mend the code and not them.
table published(grade: Grade) -> [Str; 3] {
  :gentle => ["884ba1eb655d", "438db94d97c5", "144d60b01a12"]
  :steep  => ["478e5469d430", "f306beacdedc", "10714dc5b22e"]
  :sheer  => ["c86f157238f7", "44983ee0a8b3", "53bbaf60ccaa"]
}

test "every grade and number gives the mountain that it always has" {
  set_time_limit(5m)
  (grade, third) = (each(Grade.all), each(0..3))
  expect fingerprint(grade, third) == published(grade)[third]
}
