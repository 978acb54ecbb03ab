import ./shapes { Shape, Turn }

type Edge = Int where -1 <= it <= 6
type Move = stamp(Shape, Turn, Edge, Edge) | lift(u8)

fn rectangle(columns: Int, rows: Int) -> Sheet {
  var outline = Set<Spot>()
  for row in 0..rows {
    for column in 0..columns { outline.add(Spot { column, row }) }
  }

  Sheet(outline, 0)
}

fn cut_at(shape: Shape, column: Int, row: Int) -> Cut { Cut(shape, :up, Spot { column, row }) }

test "a star's tip fits between the feet of another" {
  var sheet = rectangle(3, 5)
  sheet.stamp(cut_at(:star, 1, 0))
  sheet.stamp(cut_at(:star, 1, 2))
  expect sheet.scraps() == Dough { squares: 3 }
}

test "a cut that doesn't fit names the square that's in the way" {
  var sheet = rectangle(4, 2)
  sheet.stamp(cut_at(:square, 0, 0))
  expect sheet.stamp(cut_at(:square, 1, 0)) fails :overlaps(Spot { column: 1, row: 0 })
  expect sheet.stamp(cut_at(:square, 3, 0)) fails :hangs_off(Spot { column: 4, row: 0 })
  expect sheet.cuts.size == 1
}

test "a lifted cut frees its squares" {
  var sheet = rectangle(4, 2)
  sheet.stamp(cut_at(:square, 0, 0))
  sheet.stamp(cut_at(:square, 2, 0))
  sheet.lift(Letter(0))
  expect sheet.cuts == [LetteredCut { letter: Letter(1), cut: cut_at(:square, 2, 0) }]
  expect sheet.fits(cut_at(:square, 0, 0))
}

test "each square is uncut or in exactly one cut" (moves: List<Move>) {
  var sheet = rectangle(7, 7)
  for move in moves {
    match move {
      :stamp(shape, turn, column, row) => {
        sheet.stamp(Cut(shape, turn, Spot { column, row })) catch _ {}
      }
      :lift(index) => if index < sheet.cuts.size { sheet.lift(sheet.cuts[index].letter) }
    }

    squares = sheet.uncut.keys() + sheet.cuts.flat_map(each => each.cut.spots.keys())
    expect squares.size == 49
    expect Set.of(squares) == sheet.outline
  }
}
