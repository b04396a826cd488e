import test_tabs { css, role, wait }
import ./helpers {
  choose_grade, choose_wild, days_left, enter_number, follow_hint, lenses, no_such, open_game,
  title,
}

with test_tabs

test "each grade opens its first mountain, which its hints win on the last day" {
  (tab, grade) = (open_game(), each(Grade.all))
  choose_grade(tab, grade.title)
  expect title(tab) == "{grade.title} 1" and tab.count(css(".peak[aria-pressed=true]")) == 0
  expect tab.texts(css(".grade[aria-pressed=true] b")) == [grade.title]
  for left in reverse 1..=grade.days {
    expect days_left(tab) == "{left.with_noun("day", "days")} of swelling left"
    expect tab.count(css(".result")) == 0
    follow_hint(tab)
  }

  expect tab.is_visible("The marmot is home")
  tab.click("Restart")
  expect title(tab) == "{grade.title} 1" and not lenses(tab).has("Day 1 spent")
}

test "a number is taken on Enter, on Go or on leaving the field, and not before" {
  tab = open_game()
  choose_grade(tab, "Sheer")
  tab.type("Sheer mountain number", each("417", " 0417 "))
  wait(3s)
  expect title(tab) == "Sheer 1"
  each(tab.press("enter"), tab.click("Go"), tab.press("tab"))
  expect title(tab) == "Sheer 417" and tab.value(css("input")) == "" and not tab.is_visible(no_such)
}

test "keys in the field don't play, and a number that names no mountain leaves the game as it was" {
  tab = open_game()
  choose_wild(tab, "Steep", 7)
  start = lenses(tab)
  follow_hint(tab)
  for key in ["r", "z", "h", "l", "up", "left"] { tab.press_in(css("input"), key) }
  expect tab.is_focused(css("input")) and not tab.is_visible(role(:button, "Inject"))
  enter_number(tab, "")
  expect not tab.is_visible(no_such)
  enter_number(tab, each("1000", "0", "1.5", "-7", "rz"))
  expect tab.is_visible(no_such)
  expect title(tab) == "Steep 7" and days_left(tab) == "1 day of swelling left"
  tab.click("Undo")
  expect lenses(tab) == start and not tab.is_visible(no_such)
}

test "a wrong number that's taken by a click on Hint doesn't move Hint from under the mouse" {
  tab = open_game()
  tab.resize(each(280, 1280), 800)
  choose_grade(tab, "Gentle")
  tab.type(css("input"), "1000")
  tab.click("Hint")
  expect tab.is_visible(no_such) and tab.is_visible(role(:button, "Inject"))
}

test "the later of two choices wins" {
  tab = open_game()
  choose_grade(tab, "Sheer")

  // Leaving the field is the first choice.
  tab.type(css("input"), "640")
  (target, name) = each(
    (css(".grade", showing: "Gentle"), "Gentle 1"),
    (css(".grade", showing: "Sheer"), "Sheer 1"),
    (css(".peak", text: "8"), "The Hanging Garden"),
  )
  tab.click(target)
  wait(3s)
  expect title(tab) == name
}

test "choosing the mountain that's open leaves its game alone" {
  tab = open_game()
  choose_grade(tab, "Steep")
  follow_hint(tab)
  each(choose_grade(tab, "Steep"), enter_number(tab, "1"))
  expect days_left(tab) == "1 day of swelling left" and tab.value(css("input")) == ""
}

test "a click on the rock that takes a number doesn't also inject in the new mountain" {
  tab = open_game()
  choose_grade(tab, "Steep")
  tab.type(css("input"), "7")
  helpers.inject(tab, 7, 0)
  expect title(tab) == "Steep 7" and days_left(tab) == "2 days of swelling left"
  helpers.inject(tab, 7, 0)
  expect days_left(tab) == "1 day of swelling left"
}

test "a card that appears while a number is being typed doesn't take the keys" {
  tab = open_game()
  choose_grade(tab, "Gentle")
  tab.click("Hint")
  tab.click("Inject")
  tab.type(css("input"), "4")
  wait(6s)
  expect title(tab) == "Gentle 1" and tab.is_visible("The marmot is home")
  expect tab.is_focused(css("input"))
}

test "a wild mountain can be chosen and won with the keyboard alone" {
  tab = open_game(mountain: 12)
  for key in ["tab", "enter", "tab", "tab", "tab", "5", "enter"] { tab.press(key) }
  expect title(tab) == "Gentle 5"
  for key in ["tab", "h", "enter"] { tab.press(key) }
  wait(6s)
  expect tab.is_visible("The marmot is home")
}

test "the help explains wild mountains" {
  tab = open_game()
  tab.resize(390, 800)
  tab.click("How to play")
  expect tab.texts(css(".rules dt")).has("Wild mountains")
  expect tab.has_text(css(".rules"), "Gentle ones have one day, Steep two and Sheer three.")
  expect not tab.overflows_horizontally(css(".help"))
}
