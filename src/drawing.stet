// Sheets and cutters as character grids. A square is two characters wide, so that it looks square.
import ./shapes { Bounds, Cut, Shape, Spot, Turn }
import ./sheet { Letter, Sheet }

const alphabet = "abcdefghijklmnopqrstuvwxyz"
const turn_width = 12

fn column_name(column: Int) -> Str { alphabet[column..column + 1] }

pub fn letter_name(letter: Letter) -> Text { alphabet[Int(letter)..Int(letter) + 1].upper_ascii() }

// A cutter can stick out past the squares that have names.
pub fn spot_name(spot: Spot) -> Text? {
  if not (0 <= spot.column < alphabet.size) or spot.row < 0 { return none }
  "{column_name(spot.column)}{spot.row + 1}"
}

pub fn sheet_lines(sheet: Sheet) -> List<Text> {
  bounds = Bounds.around(sheet.outline.keys())
  var heading = "    "
  for column in 0..=bounds.right { heading.add(" {column_name(column)}") }

  var lines: List<Text> = [heading]
  for row in 0..=bounds.bottom {
    var line = "{row + 1} ".pad_start(4)
    for column in 0..=bounds.right { line.add(square_mark(sheet, Spot { column, row })) }
    lines.push(line.trim_end())
  }

  lines
}

fn square_mark(sheet: Sheet, spot: Spot) -> Text {
  if sheet.cuts.first_where(each => each.cut.spots.has(spot)) is some(found) {
    return letter_name(found.letter).repeat(2)
  }

  if sheet.outline.has(spot) { " ." } else { "  " }
}

// Draws a cutter in all four turns, side by side.
pub fn cutter_lines(shape: Shape) -> List<Text> {
  var lines = List<Text>()
  for at, turn in Turn.all {
    lines = beside(lines, turn_lines(shape, turn), 4 + at * turn_width)
  }

  lines
}

fn turn_lines(shape: Shape, turn: Turn) -> List<Text> {
  handle = Spot { column: 0, row: 0 }
  spots = Cut(shape, turn, handle).spots
  bounds = Bounds.around(spots.keys())
  var lines: List<Text> = [turn.name]
  for row in bounds.top..=bounds.bottom {
    var line = ""
    for column in bounds.left..=bounds.right {
      spot = Spot { column, row }
      line.add(if spot == handle { "()" } else if spots.has(spot) { "##" } else { "  " })
    }

    lines.push(line.trim_end())
  }

  lines
}

// Joins two blocks of lines, so that the right one starts at `column`.
pub fn beside(left: [Text], right: [Text], column: Int) -> List<Text> {
  List.filled_by(max(left.size, right.size), row => {
    start = left.get(row) else ""
    copy "{start.pad_end(column)}{right.get(row) else ""}".trim_end()
  })
}
