import test_tabs { BrowserTab, css, open_blank_tab }
import ./helpers {
  choose_grade, choose_wild, click_cell, days_left, enter_number, follow_hint, follow_hints, inject,
  open_at, open_game, title,
}
import ./rules/levels

with test_tabs

test "a win is remembered, even if the page is reloaded while it plays out" {
  tab = open_game()
  click_cell(tab, 12, 1)
  tab.reload()
  expect tab.texts(css(".peak.finished")) == ["1"]
  expect tab.texts(css(".story h2")) == ["A Light Touch"]
}

test "a loss isn't counted, and a win leads on to the next mountain" {
  tab = open_game(mountain: 2)
  inject(tab, 11, 0)
  expect tab.count(css(".peak.finished")) == 0
  tab.click("Take it back")
  inject(tab, 11, 6)
  tab.click("Next mountain")
  expect tab.texts(css(".peak.finished")) == ["2"]
  expect tab.texts(css(".story h2")) == ["Mind the Arrows"]
}

test "Undo doesn't take a win back, and the next mountain goes round from the twelfth" {
  set_time_limit(120s)
  tab = open_game(window: (1280, 900))
  follow_hint(tab)
  tab.click("12. The Swelling Mountain")
  follow_hints(tab)
  tab.click("Undo")
  expect tab.texts(css(".peak.finished")) == ["1", "12"]
  follow_hint(tab)
  tab.click("Next mountain")
  expect title(tab) == "A Light Touch"
}

test "two tabs keep each other's wins" {
  (first, second) = (open_game(), open_game(mountain: 2))
  click_cell(first, 12, 1)
  inject(second, 11, 6)
  expect first.texts(css(".peak.finished")) == ["1", "2"]
}

test "a save that can't be read starts from the first mountain" {
  tab = open_blank_tab()
  tab.store(:local, "progress", "[oops")
  tab.visit("/")
  expect tab.texts(css(".story h2")) == ["First Stirrings"]
}

fn counts(tab: BrowserTab) -> List<Text> { tab.texts(css(".grade small")) }

fn open_with_finished(names: [Text]) -> BrowserTab { open_at("/", finished: names, frame_rate: 1) }

fn names_in(grade: Grade) -> List<Text> { grade.mountains().map(wild => wild.name()) }

test "a wild win is counted in its grade alone, and leads on to the next number" {
  tab = open_game()
  choose_grade(tab, "Steep")
  follow_hint(tab)
  expect counts(tab) == ["0 finished", "0 finished", "0 finished"]
    and not tab.is_visible("Finished")
  follow_hint(tab)
  expect counts(tab) == ["0 finished", "1 finished", "0 finished"] and tab.is_visible("Finished")
  expect tab.count(css(".peak.finished")) == 0
  tab.click("Next mountain")
  expect title(tab) == "Steep 2" and tab.address() == "/?wild=steep-2"
  expect days_left(tab) == "2 days of swelling left" and not tab.is_visible("Finished")
}

test "the next mountain goes round from 999, and a second win isn't counted twice" {
  set_time_limit(120s)
  tab = open_game()
  for number in [1, 2, 999] {
    choose_wild(tab, "Gentle", number)
    follow_hint(tab)
  }

  tab.click("Next mountain")
  expect title(tab) == "Gentle 3"
  enter_number(tab, "1")
  follow_hint(tab)
  tab.reload()
  expect title(tab) == "Gentle 1" and tab.is_visible("Finished")
  expect counts(tab) == ["3 finished", "0 finished", "0 finished"]
}

test "a grade opens its lowest unfinished number, but a win leads on from its own" {
  tab = open_with_finished(["Gentle 1", "Gentle 3", "Gentle 8", "Steep 2"])
  choose_grade(tab, "Gentle")
  expect title(tab) == "Gentle 2"
  enter_number(tab, "7")
  follow_hint(tab)
  tab.click("Next mountain")
  expect title(tab) == "Gentle 9"
}

test "the last win of a grade says that it's finished, and the grade then opens number 1" {
  names = Grade.all.flat_map(grade => names_in(grade))
  tab = open_with_finished(names.filter(name => name != "Gentle 500"))
  choose_grade(tab, "Gentle")
  expect title(tab) == "Gentle 500"
  follow_hint(tab)
  expect tab.is_visible("You've finished every Gentle mountain!")
  expect not tab.is_visible("Next mountain")
  expect counts(tab) == ["999 finished", "999 finished", "999 finished"]
  choose_grade(tab, "Gentle")
  expect title(tab) == "Gentle 1"
  tab.resize(280, 600)
  expect not tab.overflows_horizontally(css("html"))
}

test "an old save is kept, and the last of the twelve offers Gentle 1" {
  set_time_limit(120s)
  tab = open_with_finished(levels.all[..11].map(level => level.name))
  expect title(tab) == "The Swelling Mountain" and tab.count(css(".peak.finished")) == 11
  expect counts(tab) == ["0 finished", "0 finished", "0 finished"]
  follow_hints(tab)
  tab.click("Play Gentle 1")
  expect title(tab) == "Gentle 1" and tab.address() == "/?wild=gentle-1"
  follow_hint(tab)
  tab.click(css(".peak", text: "8"))
  expect tab.address() == "/" and tab.count(css(".peak.finished")) == 12
}

test "once the twelve are finished, any of them offers the lowest unfinished Gentle, if there is one" {
  (gentle_wins, offers) = each((2, 1), (999, 0))
  tab = open_with_finished(levels.all.map(level => level.name) + names_in(:gentle)[..gentle_wins])
  follow_hint(tab)
  expect tab.is_visible("You've finished all twelve!")
  expect tab.texts(css(".result button")) == List.filled<Text>(offers, "Play Gentle 3")
}

test "two tabs keep each other's wild wins" {
  (first, second) = (open_at("/?wild=gentle-4"), open_at("/?wild=gentle-5"))
  for tab in [first, second] { tab.click("Hint") }
  for tab in [first, second] { tab.click("Inject") }
  test_tabs.wait(6s)
  expect counts(first)[0] == "2 finished" and counts(second)[0] == "2 finished"
  first.click("Next mountain")
  expect title(first) == "Gentle 6"
}
