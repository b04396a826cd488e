import ../levels

expect Wild { grade: :steep, number: 417 }.name() == "Steep 417"
expect Wild { grade: :steep, number: 417 }.slug() == "steep-417"
expect from_slug("sheer-007") == Wild { grade: :sheer, number: 7 }

test "every wild mountain has a name of its own, and is found by its slug" {
  all = Grade.all.flat_map(grade => grade.mountains())
  expect Set.of(all.map(wild => wild.name()) + levels.all.map(level => level.name)).size
    == 3 * 999 + 12
  for wild in all { expect from_slug(wild.slug()) == wild }
}

test "other slugs name no mountain" {
  slug = each(
    "steep-0",
    "steep-1000",
    "steep-1.5",
    "steep",
    "cliff-3",
    "",
    "-",
    "steep-",
    "steep--1",
    "steep-+1",
    "steep-1e2",
    "steep-1-1",
    "steep-18446744073709551617",
  )
  expect from_slug(slug) is none
}

test "the next mountain skips finished ones, and goes round from 999 to 1" {
  finished = Set.of<Text>(["Gentle 1", "Gentle 2", "Gentle 5", "Gentle 999", "Steep 3"])
  found = [0, 2, 3, 4, 997, 998, 999].map(
    after => next_unfinished(:gentle, after, finished)?.number else 0
  )
  expect found == [3, 3, 4, 6, 998, 3, 3]
}

test "a finished grade has no next mountain" {
  finished = Set.of(Grade.sheer.mountains().map(wild => wild.name()))
  expect next_unfinished(:sheer, each(0, 500, 999), finished) is none
}
