const origin = Spot { column: 0, row: 0 }

fn picture_of(shape: Shape, turn: Turn) -> Text {
  spots = Cut(shape, turn, origin).spots
  bounds = Bounds.around(spots.keys())
  var rows = List<Text>()
  for row in bounds.top..=bounds.bottom {
    var line = ""
    for column in bounds.left..=bounds.right {
      line.add(if spots.has(Spot { column, row }) { "#" } else { "." })
    }

    rows.push(line)
  }

  rows.join("/")
}

test "a cutter that points up cuts its picture" {
  shape = each(Shape.all)
  expect picture_of(shape, :up) == shape.picture
}

test "a cutter turns without flipping over" {
  expect picture_of(:swan, :right) == "...#/####/#.../##.."
  expect picture_of(:swan, :down) == "###./#.#./..#./..##"
  expect picture_of(:swan, :left) == "..##/...#/####/#..."
}

test "a cut keeps all its squares, and starts at its handle" (column: i8, row: i8) {
  shape = each(Shape.all)
  handle = Spot { column, row }
  spots = Cut(shape, each(Turn.all), handle).spots.keys()
  expect spots.size == shape.picture.count("#")
  expect spots.min_by(spot => (spot.row, spot.column)) == handle
}

test "the more gaps a shape leaves, the more it earns for each square of dough" {
  at = each(1..Shape.all.size)
  plain = Shape.all[at - 1]
  awkward = Shape.all[at]
  expect awkward.picture.count(".") > plain.picture.count(".")
  expect awkward.cents * plain.picture.count("#") > plain.cents * awkward.picture.count("#")
}
