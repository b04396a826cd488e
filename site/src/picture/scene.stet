// What one frame shows, which may be partway through a day's swelling.
import ../rules/boulders { Boulder }
import ../rules/cell { Spot }
import ../rules/game { Game }
import ../rules/lens { Injection }
import ./homecoming { Homecoming }
import ./layout { Point }

// `growth` goes from 0 to 1 as the lens fills.
pub data Swelling { injection: Injection, growth: F64 }

// While the mountain swells, `game` is still the one from before.
pub data Scene {
  game: Game,
  swelling: Swelling? = none,
  dusk: F64 = 0.0,
  rolling: Map<Int, Point> = Map(),
  homecoming: Homecoming? = none,
}

// How many cells the swelling has raised this one by, so far.
fn Scene.rise(self, spot: Spot) -> F64 {
  swelling = @swelling else return 0.0
  if spot.row < swelling.injection.at.row { return 0.0 }
  F64(swelling.injection.lift(spot.column)) * swelling.growth
}

pub fn Scene.center_of(self, spot: Spot) -> Point {
  layout.center_of(spot) - Point { x: 0.0, y: @rise(spot) * layout.cell_size }
}

// The middle of a column's top.
pub fn Scene.surface(self, column: Int) -> Point {
  above = Spot { column, row: @game.mountain.columns[column].size }
  @center_of(above) + Point { x: 0.0, y: layout.half_cell }
}

pub fn Scene.skyline(self) -> List<Point> {
  List.filled_by(@game.mountain.width(), column => @surface(column))
}

pub fn Scene.boulders(self) -> List<(Boulder, Point)> {
  var placed = List<(Boulder, Point)>()
  for column, pile in @game.piles {
    ground = @game.mountain.columns[column].size
    for level, boulder in pile {
      at_rest = @center_of(Spot { column, row: ground + level })
      placed.push((boulder, @rolling.get(boulder.id) else at_rest))
    }
  }

  placed
}
