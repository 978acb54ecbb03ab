// The rolling pin, which never makes quite the same oval twice.
import random
import ./shapes { Bounds, Spot }

pub const min_sheet_squares = 4
pub const max_sheet_squares = 64

pub type SheetSquares = Int where min_sheet_squares <= it <= max_sheet_squares

// How far from its middle the largest sheet could spread, with room to spare.
const reach = 8

// The middle is in tenths of a square. The more `stretch`, the wider the oval, and `lean` tilts it.
data Oval { middle_column: Int, middle_row: Int, stretch: Int, lean: Int }

fn Oval.distance(self, spot: Spot) -> Int {
  across = spot.column * 10 - @middle_column
  down = spot.row * 10 - @middle_row
  10 * across * across + @stretch * down * down + @lean * across * down
}

// The squares that a sheet covers. It touches the board's top and left edges.
pub fn outline(squares: SheetSquares, seed: Int) -> Set<Spot> {
  claim result.size == squares

  var rng = random.new(seed)
  oval = Oval {
    middle_column: rng.between(0, 9),
    middle_row: rng.between(0, 9),
    stretch: rng.between(11, 22),
    lean: rng.between(-7, 7),
  }

  var spots = List<Spot>()
  for row in -reach..=reach {
    for column in -reach..=reach { spots.push(Spot { column, row }) }
  }

  spots.sort_by(spot => oval.distance(spot))
  nearest = spots[..squares]
  bounds = Bounds.around(nearest)
  covered = Set.of(nearest.map(spot => Spot {
    column: spot.column - bounds.left,
    row: spot.row - bounds.top,
  }))

  if covered.size != squares { panic("the spots are all different") }
  covered
}
