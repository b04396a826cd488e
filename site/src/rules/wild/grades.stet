// Which wild mountains there are, what they're called, and which one comes next.

pub table Grade | title: Str | days: Int {
  gentle        | "Gentle"   | 1
  steep         | "Steep"    | 2
  sheer         | "Sheer"    | 3
}

pub const last_number = 999

pub type Number = Int where 1 <= it <= last_number

// One of the wild mountains.
pub data Wild { grade: Grade, number: Number }

// Progress is saved by this name.
pub fn Wild.name(self) -> Text { "{@grade.title} {@number}" }

// How it's written in an address.
pub fn Wild.slug(self) -> Text { "{@grade.name}-{@number}" }

pub fn from_slug(slug: Str) -> Wild? {
  (name, some(digits)) = slug.cut('-') else return none
  numbered(try Grade.from_name(name), digits)
}

pub fn numbered(grade: Grade, digits: Str) -> Wild? {
  Wild { grade, number: try Number.of(try digits.parse_digits(10)) }
}

// Returns the grade's first unfinished mountain after the number `after`, going round from the last
// to the first. So after 0, it's the lowest.
pub fn next_unfinished(grade: Grade, after: Int, finished: Set<Text>) -> Wild? {
  require 0 <= after <= last_number
  claim (result is none) == every number: Number { finished.has(Wild { grade, number }.name()) }
  claim if result is some(next) { next.grade == grade and not finished.has(next.name()) }

  // It passes over nothing but finished mountains.
  claim if result is some(next) {
    every number: Number {
      is_passed = if next.number > after {
        after < number < next.number
      } else {
        number > after or number < next.number
      }

      if is_passed { finished.has(Wild { grade, number }.name()) }
    }
  }

  for number in after + 1..=last_number {
    if not finished.has(Wild { grade, number }.name()) { return Wild { grade, number } }
  }

  for number in 1..=after {
    if not finished.has(Wild { grade, number }.name()) { return Wild { grade, number } }
  }

  none
}

pub fn Grade.mountains(self) -> List<Wild> {
  List.filled_by(last_number, index => Wild { grade: self, number: index + 1 })
}
