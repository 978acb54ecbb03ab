// What a plain `blend` takes and says, as the player sees it.
import system { FakeDisk }
import ./session { Session }

with Fs, Disk, FileInfo, FileControl = FakeDisk.new()

// Types each line, and returns the answer to the last.
fn say(edit sitting: Session, lines: Str) -> Text {
  var answer = ""
  for line in lines.lines() { answer = sitting.respond(line).lines.join("\n") }
  answer
}

fn answer_to(lines: Str) -> Text {
  var sitting = Session(1)
  say(edit sitting, lines)
}

fn held_for_odile(scraps: Str) -> Text {
  "You hold back {scraps}, so that Madame Odile will enjoy this sheet.\n"
}

// This leaves 16 scraps and 80 squares of fresh dough.
const plenty = "buy rabbit\nmix\nroll 16\nbake\nmix\n"

test "a plain blend is the blend that pleases a regular, after a line that says so" {
  expect answer_to("{plenty}blend") == held_for_odile("4 scraps") + answer_to("{plenty}blend 12")
}

test "a blend with amounts holds nothing back" {
  answer = answer_to(plenty + each("blend 16", "blend 16 48"))
  expect answer.contains("tender (toughness 3)") and not answer.contains("hold back")
}

test "scraps are held back for a sheet of 32 squares, but not of 31" {
  expect answer_to("buy rabbit\nmix\nroll 22\nbake\nblend").starts_with(held_for_odile("16 scraps"))

  start = "buy rabbit\nmix\nroll 23\nbake\n"
  expect answer_to("{start}blend") == answer_to("{start}blend 23")
}

test "a regular whose cookies are all cut but too tough is still short" {
  start = "buy rabbit\nmix\nroll\nbake\nmix\nblend 16\nfill rabbit\nbake\nsleep\nmix\n"
  expect answer_to("{start}orders").contains("2 ready, 2 too tough")

  // The scraps are at toughness 5, so 7 of the usual 16 make a sheet at 2, and 8 make one at 3.
  expect answer_to("{start}blend").starts_with(held_for_odile("9 scraps"))
}

test "a plain blend that's refused says nothing of holding back" {
  (lines, reason) = each(
    ("roll", "There's a sheet on the board. Bake it first."),
    ("mix", "There's no time left today. Type sleep."),
    ("trash", "There aren't enough scraps in the bowl."),
  )

  expect answer_to("{plenty}{lines}\nblend") == reason
}

test "a blend that held scraps back is saved with its amount, and loads as it was" {
  var sitting = Session(1), resumed = Session(2)
  _ = say(edit sitting, plenty + each("save ann\nblend", "blend\nsave ann"))
  expect Fs.files["seasons/ann.stall"].contains("\nblend 12\n")
  _ = say(edit resumed, "load ann")
  expect resumed == sitting
}

test "a blend that can't be written still says what it held back" {
  var sitting = Session(1)
  _ = say(edit sitting, "{plenty}save ann")
  Fs.free_bytes = 0
  answer = say(edit sitting, "blend")
  expect answer.starts_with(held_for_odile("4 scraps")) and answer.contains("Couldn't save ann.")
}

expect answer_to("help").contains("\nblend               the same, but hold scraps back")
