// The squares that a mountain is made of, and where they are.

// Columns count from the left, and rows count up from the bottom.
pub data Spot { column: Int, row: Int }

// Granite is too hard to split. The other old rocks differ only in how they look.
pub type Rock = soil | sandstone | clay | limestone | shale | slate | granite | magma(day: Int)

pub table Feature | is_tunnel: Bool | is_vein: Bool | is_room: Bool {
  solid           | false           | false         | false
  tunnel          | true            | false         | false
  den             | true            | false         | false
  pup             | true            | false         | true
  larder          | true            | false         | true
  door            | true            | false         | true
  vein            | false           | true          | false
  source          | false           | true          | false
}

pub data Cell { rock: Rock, feature: Feature = :solid }

pub fn magma(day: Int) -> Cell { Cell { rock: :magma(day) } }
