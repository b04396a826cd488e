// The move that most tests of the rules make.
pub fn blister(column: Int, row: Int) -> Injection {
  Injection { lens: :blister, at: Spot { column, row } }
}
