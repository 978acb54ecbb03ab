// Plays generated games, and checks the rules against what's printed for the player.
import ./shapes { Shape, Turn }

type Place = Int where 1 <= it <= 9
type Amount = Int where 0 <= it <= 66

// Some of these are several lines, so that a generated game often gets as far as the market.
table Routine | text: Str {
  mix         | "mix"
  roll        | "roll"
  reroll      | "reroll"
  fill        | "fill"
  undo        | "undo"
  lift        | "lift a"
  bake        | "bake"
  trash       | "trash"
  sleep       | "sleep"
  market      | "market"
  batch       | "mix\nroll\nfill\nbake"
  week_end    | "bake\nsleep\nmarket"
}

type Move = routine(Routine) | buy(Shape) | blend(Amount, Amount) | stamp(Shape, Place, Place, Turn)
type Moves = List<Move> where it.size <= 40

fn typed(move: Move) -> Text {
  match move {
    :routine(routine) => routine.text
    :buy(shape) => "buy {shape.name}"
    :blend(scraps, fresh) => "blend {scraps} {fresh}"
    :stamp(shape, column, row, turn) => {
      "{shape.name} {"abcdefghi"[column - 1..column]}{row} {turn.name}"
    }
  }
}

// An overlap or an overhang would hide part of a cut, or add to the sheet.
fn check_drawing(stall: Game) {
  sheet = stall.kitchen.board else return
  picture = drawing.sheet_lines(sheet)[1..].join("\n")
  var squares = picture.count(".")
  for index, cut in sheet.cuts {
    area = cut.shape.picture.count("#")
    expect picture.count(drawing.cut_name(index)) == 2 * area
    squares += area
  }

  expect squares == sheet.outline.size
}

// The ledger's first number is the dough that was mixed, and the others are where it is.
fn check_ledger(stall: Game, batches: Int) {
  numbers = screens.dough_ledger(stall)[0].words().filter_map(word => word.to_int())
  expect numbers[0] == 48 * batches
  expect numbers[1..].sum() == 48 * batches
}

test "whatever is played, the sheet and the ledger add up" (seed: u32, moves: Moves) {
  var stall = Game(seed), batches = 0
  script = moves.map(typed).join("\n")
  for line in script.lines() {
    reply = respond(edit stall, line)
    if reply.lines[0].starts_with("You mix") { batches += 1 }
    check_drawing(stall)
    check_ledger(stall, batches)
    expect Set.of(stall.orders.map(order => order.customer)).size == stall.orders.size
  }
}

test "looking around changes nothing" {
  var stall = after_typing(["mix", "roll", "fill"])
  before = copy stall
  reply = respond(edit stall, each("", "look", "orders", "cutters", "help"))
  expect not reply.lines.is_empty() and not reply.is_last
  expect stall == before
}

fn after_typing(lines: [Str]) -> Game {
  var stall = Game(1)
  for line in lines { _ = respond(edit stall, line) }
  stall
}

fn shapes_cut(stall: Game) -> List<Shape> {
  stall.kitchen.cookies_so_far().map(cookie => cookie.shape)
}

test "a cut is lifted by its letter, or else it's the latest" {
  cut: List<Str> = ["buy star", "buy moon", "mix", "roll", "star d2", "square f5", "moon c5"]
  expect shapes_cut(after_typing(cut + ["lift a"])) == [:square, :moon]
  expect shapes_cut(after_typing(cut + ["lift b"])) == [:star, :moon]
  expect shapes_cut(after_typing(cut + [each("lift c", "lift")])) == [:star, :square]
  expect shapes_cut(after_typing(cut + ["lift d"])) == [:star, :square, :moon]
}
