// Plays generated games, and checks the rules against what's printed for the player.
import system { FakeDisk }
import ./customers { Customer }
import ./helpers { after_typing, say }
import ./shapes { Shape, Turn }
import ./drawing

with Fs, Disk, FileInfo, FileControl = FakeDisk.new()

type Place = Int where 1 <= it <= 9
type Amount = Int where 0 <= it <= 66

// Some of these are several lines, so that a generated game often gets as far as the market.
table Routine | text: Str {
  mix         | "mix"
  roll        | "roll"
  reroll      | "reroll"
  fill        | "fill"
  undo        | "undo"
  lift        | "lift a"
  bake        | "bake"
  trash       | "trash"
  sleep       | "sleep"
  market      | "market"
  batch       | "mix\nroll\nfill\nbake"
  week_end    | "bake\nsleep\nmarket"
}

type Move = routine(Routine) | buy(Shape) | blend(Amount, Amount) | stamp(Shape, Place, Place, Turn)
type Moves = List<Move> where it.size <= 40

fn typed(move: Move) -> Text {
  match move {
    :routine(routine) => routine.text
    :buy(shape) => "buy {shape.name}"
    :blend(scraps, fresh) => "blend {scraps} {fresh}"
    :stamp(shape, column, row, turn) => {
      "{shape.name} {"abcdefghi"[column - 1..column]}{row} {turn.name}"
    }
  }
}

// An overlap or an overhang would hide part of a cut, or add to the sheet.
fn check_drawing(game: Game) {
  sheet = game.kitchen.board else return
  picture = drawing.sheet_lines(sheet)[1..].join("\n")
  var squares = picture.count(".")
  for each in sheet.cuts {
    area = each.cut.shape.picture.count("#")
    expect picture.count(drawing.letter_name(each.letter)) == 2 * area
    squares += area
  }

  expect squares == sheet.outline.size
}

// The ledger's first number is the dough that was mixed, and the others are where it is.
fn check_ledger(game: Game, batches: Int) {
  numbers = screens.dough_ledger(game)[0].words().filter_map(word => word.to_int())
  expect numbers[0] == 48 * batches
  expect numbers[1..].sum() == 48 * batches
}

// Reads each amount of money in a line, in cents.
fn amounts_in(line: Str) -> List<Int> {
  line.words().filter(word => word.contains("$")).map(word => {
    word.trim_chars(ascii_set(",.")).replace("$", "").replace(".", "").to_int() else panic("money")
  })
}

// The sales that are listed add up to the takings, which are what the till has gained.
fn check_takings(report: [Text], cents_before: Int, cents_after: Int) {
  at = report.find_where(line => line.starts_with("You take")) else panic("there are takings")
  sales = report[..at].sum(line => amounts_in(line).sum())
  expect amounts_in(report[at]) == [sales, cents_before + sales]
  expect cents_after == cents_before + sales
}

test "whatever is played, the sheet, the ledger and the takings add up" (seed: u32, moves: Moves) {
  var sitting = Session(seed), batches = 0
  script = moves.map(typed).join("\n")
  for line in script.lines() {
    cents_before = sitting.game().cents
    reply = sitting.respond(line)
    if reply.lines[0] == "MARKET DAY" {
      check_takings(reply.lines, cents_before, sitting.game().cents)
    }

    if reply.lines[0].starts_with("You mix") { batches += 1 }
    check_drawing(sitting.game())
    check_ledger(sitting.game(), batches)
    expect Set.of(sitting.game().orders.map(order => order.customer)).size
      == sitting.game().orders.size
  }
}

test "a season that's put away after every line goes on as if it never was" (
  seed: u32,
  moves: Moves,
) {
  var unbroken = Session(seed)
  _ = after_typing("save ann", seed)
  script = moves.map(typed).join("\n")
  for line in script.lines() {
    var resumed = after_typing("load ann", seed +% 1)
    expect resumed.keeper.season == unbroken.keeper.season

    reply = unbroken.respond(line)
    expect resumed.respond(line) == reply
    if reply.is_last { break }
  }
}

// How a week's baking goes. Each pleases some customers and lets others down.
table Week | text: Str {
  idle     | ""
  squares  | "mix\nroll\nfill square\nbake"
  stars    | "buy star\nmix\nroll\nfill star\nbake"
  chewy    | "buy moon\nmix\nroll\nbake\nreroll\nfill\nbake"
  busy     | "buy star\nbuy moon\nmix\nroll\nfill\nbake\nmix\nroll\nfill\nbake"
}

fn named_in(report: [Text], phrase: Str) -> List<Customer> {
  Customer.all.filter(customer => {
    report.any(line => line.contains(phrase) and line.contains(customer.title))
  })
}

test "all season, what's said about who leaves and who's new is true" (
  seed: u32,
  weeks: [Week; 6],
) {
  var sitting = Session(seed), met = List<Customer>(), gone = List<Customer>()
  for week in weeks {
    regulars = sitting.game().orders.map(order => order.customer)
    expect not regulars.is_empty()
    expect not regulars.any(customer => gone.has(customer))
    met.extend(regulars)

    for line in week.text.lines() + ["sleep"] { _ = sitting.respond(line) }
    report = sitting.respond("market").lines
    expect report[0] == "MARKET DAY"
    if sitting.game().is_over() { break }

    gone.append(named_in(report, "won't be back"))
    newcomers = named_in(report, "a new regular")
    expect not newcomers.any(customer => met.has(customer))
    expect Set.of(sitting.game().orders.map(order => order.customer))
      == Set.of(regulars.filter(customer => not gone.has(customer)) + newcomers)
  }
}

test "looking around changes nothing" {
  var sitting = after_typing("mix\nroll\nfill")
  before = copy sitting
  reply = sitting.respond(each("", "look", "orders", "cutters", "seasons", "help"))
  expect not reply.lines.is_empty() and not reply.is_last
  expect sitting == before
}

test "a refusal says why, and costs nothing" {
  (line, reason) = each(
    ("dance", "I don't know that command. Type help for the list."),
    ("star d2", "You don't have that cutter. To get it, type: buy star"),
    ("buy square", "You already have the square cutter."),
    ("buy swan", "The swan cutter costs $15.00, in cash."),
    ("fill", "Your apprentice can't find a gap that's big enough."),
    ("lift z", "There's no such cut to lift."),
    ("roll", "There's a sheet on the board. Bake it first."),
    ("market", "The market is tomorrow. Type sleep first."),
  )

  var sitting = after_typing("mix\nroll\nfill")
  before = copy sitting
  expect say(edit sitting, line) == reason
  expect sitting == before
}
