// Reads a mountain from a picture that's typed in the source, with one character for each cell.
import ./boulders { Boulder, Piles }
import ./cell { Cell, Feature, Rock }
import ./mountain { Mountain }

const strata: List<Rock> = [:slate, :shale, :limestone, :clay, :sandstone]

// Any other character is in the sky.
table feature_of(symbol: u8) -> Feature? {
  '#' or 'X' => :solid
  '.'        => :tunnel
  'M'        => :den
  'P'        => :pup
  'L'        => :larder
  'D'        => :door
  '~'        => :vein
  'S'        => :source
  else       => none
}

// The layers are stretched to each column's height, so that they fold along with the skyline.
pub fn stratum(row: Int, height: Int) -> Rock {
  if row == height - 1 { :soil } else { strata[(2 * row + 1) * strata.size / (2 * (height - 1))] }
}

// Turns the picture on its side: each list is a column's characters, from the bottom up.
fn columns_of(picture: Str) -> List<List<u8>> {
  lines = picture.lines().reversed()
  List.filled_by(lines[0].size, column => lines.map(line => line.bytes.get(column) else ' '))
}

pub fn mountain(picture: Str) -> Mountain {
  Mountain { columns: columns_of(picture).map(symbols => cells_of(symbols)) }
}

fn cells_of(symbols: [u8]) -> List<Cell> {
  height = symbols.count(symbol => feature_of(symbol) is not none)
  List.filled_by(height, row => Cell {
    rock: if symbols[row] == 'X' { :granite } else { stratum(row, height) },
    feature: feature_of(symbols[row]) else panic("a sketch has a gap under its ground"),
  })
}

// A boulder is typed as its arrow.
pub fn piles(picture: Str) -> Piles {
  var found = Piles(), id = 0
  for symbols in columns_of(picture) {
    var pile = List<Boulder>()
    for symbol in symbols.filter(symbol => symbol is '<' | '>') {
      pile.push(Boulder { id, arrow: if symbol == '<' { :left } else { :right } })
      id += 1
    }

    found.push(pile)
  }

  found
}
