test "a sheet is one piece, and its columns can be lettered" (squares: SheetSquares, seed: u32) {
  spots = outline(squares, seed)
  bounds = Bounds.around(spots.keys())
  expect bounds.left == 0 and bounds.top == 0 and bounds.right < 26

  var reached = Set.of([spots.key_at(0)]), at = 0
  while at < reached.size {
    here = copy reached.key_at(at)
    for spot in spots {
      if (spot.column - here.column).abs() + (spot.row - here.row).abs() == 1 { reached.add(spot) }
    }

    at += 1
  }

  expect reached.size == squares
}
