// Which cut `lift` takes, and the letters that name the cuts.
import system { FakeDisk }
import ./helpers { after_typing, say }
import ./session { Session }
import ./shapes { Shape, Turn }

with Fs, Disk, FileInfo, FileControl = FakeDisk.new()

fn shapes_cut(sitting: Session) -> List<Shape> {
  sitting.game().kitchen.cookies_so_far().map(cookie => cookie.shape)
}

test "a cut is lifted by its letter, or else it's the latest" {
  cut = "buy star\nbuy moon\nmix\nroll\nstar d2\nsquare f5\nmoon c5\n"
  expect shapes_cut(after_typing(cut + "lift a")) == [:square, :moon]
  expect shapes_cut(after_typing(cut + "lift b")) == [:star, :moon]
  expect shapes_cut(after_typing(cut + each("lift c", "lift"))) == [:star, :square]
  expect shapes_cut(after_typing(cut + "lift d")) == [:star, :square, :moon]
}

// The rest follows each cut's letter from one drawing to the next, knowing only what's on the
// screen.

const alphabet = "ABCDEFGHIJKLMNOPQRSTUVWXYZ"

type Place = Int where 0 <= it <= 8
type LetterIndex = Int where 0 <= it <= 17
type Cutter = square | moon | star

type Move =
  | stamp(Cutter, Place, Place, Turn)
  | fill(Cutter?)
  | lift(LetterIndex)
  | undo
  | reload
  | next_sheet

type Moves = List<Move> where it.size <= 24

// A letter, and the rows and columns of the screen where it's drawn.
data Drawn { letter: u8, places: List<(Int, Int)> }

// These are in alphabetical order. The notes beside the sheet start at column 36.
fn drawn_cuts(edit sitting: Session) -> List<Drawn> {
  lines = sitting.respond("look").lines.filter(line => line.starts_with(" "))
  var cuts = alphabet.bytes.map(letter => Drawn { letter, places: [] })
  for row, line in lines {
    for column, mark in line.first_bytes(36).bytes {
      if mark is 'A'..='Z' { cuts[mark - 'A'].places.push((row, column)) }
    }
  }

  cuts.filter(cut => not cut.places.is_empty())
}

// Types a line that may add cuts, and adds them to `cuts`.
fn check_cutting(edit sitting: Session, line: Str, edit cuts: List<Drawn>) {
  _ = sitting.respond(line)
  for cut in drawn_cuts(edit sitting) {
    if cuts.has(cut) { continue }
    expect cut.letter
      == alphabet.bytes.first_where(letter => cuts.all(each => each.letter != letter))
    cuts.push(cut)
  }
}

fn check_lifting(edit sitting: Session, line: Str, letter: u8?, edit cuts: List<Drawn>) {
  is_refused = sitting.respond(line).lines == ["There's no such cut to lift."]
  expect is_refused == cuts.all(cut => cut.letter != letter)
  cuts.retain(cut => cut.letter != letter)
}

test "a cut keeps its letter, and lift takes just the cut that's drawn with it" (
  seed: u32,
  moves: Moves,
) {
  var sitting = after_typing("save ann\nbuy star\nbuy moon\nmix\nmix\nroll", seed)

  // The cuts that should be on the sheet, oldest first.
  var cuts = List<Drawn>(), has_baked = false
  for move in moves {
    match move {
      :stamp(cutter, column, row, turn) => {
        square = "{Char(alphabet[column])}{row + 1}"
        check_cutting(edit sitting, "{cutter.name} {square} {turn.name}", edit cuts)
      }
      :fill(cutter) => check_cutting(edit sitting, "fill {cutter?.name else ""}", edit cuts)
      :lift(at) => check_lifting(edit sitting, "lift {Char(alphabet[at])}", alphabet[at], edit cuts)
      :undo => check_lifting(edit sitting, "undo", cuts.last()?.letter, edit cuts)
      :reload => sitting = after_typing("load ann", seed +% 1)
      :next_sheet => if not has_baked {
        _ = say(edit sitting, "bake\nroll")
        (cuts, has_baked) = ([], true)
      }
    }

    expect drawn_cuts(edit sitting) == cuts.sorted_by(cut => cut.letter)
  }
}
