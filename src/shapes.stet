// The cutters, and the squares that each one covers when it's pressed down.

// These run from the plainest to the most awkward. A picture's rows are separated by slashes.
// `cents` is what one cookie sells for, and `cutter_cents` is what its cutter costs.
pub table Shape | picture: Str          | cents: Int | cutter_cents: Int {
  square        | "##/##"               | 60         | 0
  moon          | "##/#./##"            | 110        | 400
  star          | ".#./###/#.#"         | 170        | 500
  rabbit        | "#.#/#.#/###/.#."     | 280        | 900
  swan          | "##../.#../.#.#/.###" | 380        | 1500
}

// Where the top of the cutter points. It has one sharp side, so it can't be flipped over.
pub type Turn = up | right | down | left

// A square of the board, counted from 0 at the top left.
pub data Spot { column: Int, row: Int }

// Only `Cut.new` makes one, so its spots are always those of its shape.
pub type Cut { pub readonly shape: Shape, pub readonly spots: Set<Spot> }

pub Cut is Equal

// Places a cutter so that its handle, the leftmost square of its top row, is on `handle`.
pub fn Cut.new(shape: Shape, turn: Turn, handle: Spot) -> Cut {
  claim result.shape == shape

  spots = drawn_spots(shape).map(spot => spot.turned(turn))
  first = spots.min_by(spot => (spot.row, spot.column)) else panic("a picture isn't empty")
  placed = spots.map(spot => Spot {
    column: handle.column + spot.column - first.column,
    row: handle.row + spot.row - first.row,
  })

  Cut { shape, spots: Set.of(placed) }
}

fn drawn_spots(shape: Shape) -> List<Spot> {
  var spots = List<Spot>()
  for row, line in shape.picture.split('/').list() {
    for column, mark in line.bytes {
      if mark == '#' { spots.push(Spot { column, row }) }
    }
  }

  spots
}

fn Spot.turned(self, turn: Turn) -> Spot {
  match turn {
    :up => self
    :right => Spot { column: -@row, row: @column }
    :down => Spot { column: -@column, row: -@row }
    :left => Spot { column: @row, row: -@column }
  }
}

// The smallest rectangle around some spots. All four edges are inside it.
pub data Bounds { left: Int, right: Int, top: Int, bottom: Int }

pub fn Bounds.around(spots: [Spot]) -> Bounds {
  require not spots.is_empty()

  first = spots[0]
  var bounds = Bounds { left: first.column, right: first.column, top: first.row, bottom: first.row }
  for spot in spots {
    bounds.left = min(bounds.left, spot.column)
    bounds.right = max(bounds.right, spot.column)
    bounds.top = min(bounds.top, spot.row)
    bounds.bottom = max(bounds.bottom, spot.row)
  }

  bounds
}
