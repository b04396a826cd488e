import test_tabs { BrowserTab, css, wait }
import ./helpers {
  choose_grade, choose_wild, days_left, enter_number, follow_hint, lenses, no_such, open_at, title,
}
import ./pixels { expect_picture }
import ./rules/wild/maker

with test_tabs

test "the address follows the open mountain, and Back passes over them all" {
  tab = open_at("/?from=elsewhere")
  expect tab.address() == "/?from=elsewhere" and not tab.is_visible(no_such)
  tab.visit("/")
  choose_grade(tab, "Steep")
  expect tab.address() == "/?wild=steep-1"
  enter_number(tab, "417")
  enter_number(tab, "1000")
  expect tab.address() == "/?wild=steep-417"
  choose_grade(tab, "Gentle")
  tab.click("8. The Hanging Garden")
  expect tab.address() == "/"
  tab.back()
  expect tab.address() == "/?from=elsewhere" and title(tab) == "First Stirrings"
}

// The game that it's compared with is made natively, and the page's is made by Wasm.
fn expect_start_of_sheer_417(tab: BrowserTab) {
  start = maker.level(Wild { grade: :sheer, number: 417 }).start
  tab.resize(1400, 834)
  tab.hover(css("h1"))
  wait(300ms)
  expect title(tab) == "Sheer 417" and days_left(tab) == "3 days of swelling left"
  expect lenses(tab) == start.lenses.map(lens => "{lens.title} {lens.cells} cells")
  expect_picture(tab, start)
}

test "a link, a typed number and a reload all give the same mountain at its start" {
  set_time_limit(120s)
  expect_start_of_sheer_417(open_at("/?wild=sheer-417", browser: "friend"))

  tab = open_at("/")
  follow_hint(tab)
  choose_wild(tab, "Gentle", 5)
  follow_hint(tab)
  choose_wild(tab, "Sheer", 417)
  expect_start_of_sheer_417(tab)
  follow_hint(tab)
  expect days_left(tab) == "2 days of swelling left"
  tab.reload()
  expect_start_of_sheer_417(tab)
}

test "an address that names no mountain says so, and opens what a plain visit would" {
  slug = each("steep-0", "steep-1000", "steep-1.5", "steep", "cliff-3", "", "%ff")
  tab = open_at("/?wild={slug}")
  expect title(tab) == "First Stirrings" and tab.is_visible(no_such) and tab.address() == "/"
}

test "a plain visit goes by the progress, and so does an address that names no mountain" {
  tab = open_at("/")
  follow_hint(tab)
  tab.visit("/?wild=cliff-3")
  expect title(tab) == "A Light Touch" and tab.is_visible(no_such)
  choose_grade(tab, "Gentle")
  expect not tab.is_visible(no_such)
}

test "a link that has picked up more on its way still opens, and is tidied" {
  tab = open_at("/?via=mail&wild=steep-007#top")
  expect title(tab) == "Steep 7" and tab.address() == "/?wild=steep-7"
}

test "on a phone, Copy link copies the typed mountain, and the picture and Inject fit together" {
  tab = open_at("/")
  tab.resize(390, 800)
  tab.tap(css(".grade", showing: "Sheer"))
  tab.type(css("input"), "12")
  tab.tap("Copy link")
  copied = tab.copied() else ""
  expect copied.starts_with("http") and copied.ends_with("/?wild=sheer-12")
  expect tab.is_visible("The link to Sheer 12 is copied.")
  expect not tab.overflows_horizontally(css("html"))
  tab.tap("Hint")
  (picture, button) = (tab.bounding_box(css("canvas")), tab.bounding_box("Inject"))
  expect picture.y >= 0.0 and button.y + button.height <= 800.0
  expect not tab.bounding_box(css(".toast")).overlaps(button)
}
