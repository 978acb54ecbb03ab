// What a plain `blend` takes and says, as the player sees it.
import system { FakeDisk }
import ./helpers { after_typing, answer_to, say }
import ./session { Session }

with Fs, Disk, FileInfo, FileControl = FakeDisk.new()

fn held_for_odile(scraps: Str) -> Text {
  "You hold back {scraps}, so that Madame Odile will enjoy this sheet.\n"
}

// This leaves 16 scraps and 80 squares of fresh dough.
const plenty = "buy rabbit\nmix\nroll 16\nbake\nmix\n"

test "a plain blend is the blend that pleases a regular, after a line that says so" {
  expect answer_to("{plenty}blend") == held_for_odile("4 scraps") + answer_to("{plenty}blend 12")
}

test "a blend with amounts holds nothing back" {
  answer = answer_to(plenty + each("blend 16", "blend 16 48"))
  expect answer.contains("tender (toughness 3)") and not answer.contains("hold back")
}

test "scraps are held back for a sheet of 32 squares, but not of 31" {
  expect answer_to("buy rabbit\nmix\nroll 22\nbake\nblend").starts_with(held_for_odile("16 scraps"))

  start = "buy rabbit\nmix\nroll 23\nbake\n"
  expect answer_to("{start}blend") == answer_to("{start}blend 23")
}

test "a regular whose cookies are all cut but too tough is still short" {
  start = "buy rabbit\nmix\nroll\nbake\nmix\nblend 16\nfill rabbit\nbake\nsleep\nmix\n"
  expect answer_to("{start}orders").contains("2 ready, 2 too tough")

  // The scraps are at toughness 5, so 7 of the usual 16 make a sheet at 2, and 8 make one at 3.
  expect answer_to("{start}blend").starts_with(held_for_odile("9 scraps"))
}

test "a fussy newcomer comes before an older regular, as in the list of orders" {
  var sitting = after_typing("buy star\nmix\nroll\nfill square\nbake\nsleep\nmarket", seed: 4)

  // Madame Odile gets her one rabbit, and Reverend Pike would be happy with the usual blend.
  answer = say(edit sitting, "buy rabbit\nmix\nroll\nrabbit c2\nbake\nmix\nblend")
  expect answer.starts_with("You hold back 4 scraps, so that The Grand Hotel will enjoy")
}

test "a plain blend that's refused says nothing of holding back" {
  (lines, reason) = each(
    ("roll", "There's a sheet on the board. Bake it first."),
    ("mix", "There's no time left today. Type sleep."),
    ("trash", "There aren't enough scraps in the bowl."),
  )

  expect answer_to("{plenty}{lines}\nblend") == reason
}

test "a blend that held scraps back is saved with its amount, and loads as it was" {
  sitting = after_typing(plenty + each("save ann\nblend", "blend\nsave ann"))
  expect Fs.files["seasons/ann.stall"].contains("\nblend 12\n")
  expect after_typing("load ann", seed: 2) == sitting
}

test "a blend that can't be written still says what it held back" {
  var sitting = after_typing("{plenty}save ann")
  Fs.free_bytes = 0
  answer = say(edit sitting, "blend")
  expect answer.starts_with(held_for_odile("4 scraps")) and answer.contains("Couldn't save ann.")
}

// The rest is a plain model, which is written from the rules and knows only what's on the screen.

// A regular enjoys any sheet whose toughness is under `limit`.
data Regular { name: Text, limit: Int }

// Reads a line of `orders`. Returns none unless the regular is short, and their cutter is owned.
fn short_regular(line: Str) -> Regular? {
  (row, progress) = line.cut_text(" each  ")
  ready = try (try progress).cut(' ').0.to_int()
  ordered = try row[19..].cut(' ').0.to_int()
  if ready == ordered and not line.ends_with("too tough") { return none }
  limits = [("melting", 3), ("tender", 10), ("chewy", 20), ("however", Int.max_value())]
  (_, limit) = limits.first_where(((taste, _)) => row.contains(taste)) else panic("a taste")
  Regular { name: row[..19].trim(), limit }
}

fn number_after(label: Str, status: Str) -> Int? {
  (try status.cut_text(label).1).cut(' ').0.trim_suffix("]").to_int()
}

// Returns the scraps that a plain blend should take, and what it should say first.
fn model_blend(orders: Str) -> (Int, Text) {
  fresh = number_after("| fresh ", orders) else panic("there's a status line")
  bowl = number_after("| scraps ", orders) else panic("there's a status line")
  toughness = number_after(" at toughness ", orders) else 0
  usual = min(bowl, 64 - min(fresh, 48))
  for regular in orders.lines().filter_map(short_regular) {
    for held in 0..usual {
      scraps = usual - held
      squares = min(scraps + fresh, 64)
      if held > 0 and squares < 32 { continue }
      if (scraps * (toughness + 10)).ceil_div(squares) >= regular.limit { continue }
      if held == 0 { return (usual, "") }
      amount = if held == 1 { "1 scrap" } else { "{held} scraps" }
      return (scraps, "You hold back {amount}, so that {regular.name} will enjoy this sheet.\n")
    }
  }

  (usual, "")
}

// Types a plain blend, which has to go just as the model's amount would.
fn check_blend(edit sitting: Session) {
  (scraps, opening) = model_blend(say(edit sitting, "orders"))
  var by_hand = copy sitting
  expected = say(edit by_hand, "blend {max(scraps, 1)}")  // An empty bowl refuses any amount.
  is_accepted = expected.contains("This sheet is")
  expect say(edit sitting, "blend") == if is_accepted { opening + expected } else { expected }
}

type Amount = Int where 1 <= it <= 64
type Cutting = nothing | square | moon | star | rabbit
type Weeks = List<Week> where it.size <= 6

// How a week's dough is handled before each plain blend.
data Week { first_sheet: Amount, cutting: Cutting, is_rerolled: Bool, batches: [Bool; 2] }

test "a plain blend agrees with the model" (seed: u32, weeks: Weeks) {
  var sitting = Session(seed)
  for week in weeks {
    shape = week.cutting.name
    _ = say(edit sitting, "buy {shape}\nmix\nroll {week.first_sheet}\nfill {shape}\nbake")
    if week.is_rerolled { _ = say(edit sitting, "reroll\nbake") }
    for is_mixed in week.batches {
      if is_mixed { _ = say(edit sitting, "mix") }
      check_blend(edit sitting)
      _ = say(edit sitting, "fill {shape}\nbake\nsleep")
    }

    _ = say(edit sitting, "market")
  }
}

test "a plain blend agrees with the model, for every size of first sheet" {
  handlings = [
    "",
    "mix",
    "reroll\nbake",
    "sleep\nmix",
    "reroll\nbake\nsleep\nreroll\nbake",
    "mix\nblend 16\nfill\nbake\nsleep\nmix",
  ]

  for squares in 4..=48 {
    for handling in handlings {
      var sitting = after_typing("buy star\nbuy rabbit\nmix\nroll {squares}\nbake\n{handling}")
      check_blend(edit sitting)
    }
  }
}
