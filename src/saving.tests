// What the player is told about saved seasons, and what happens to their files.
import file_details
import io
import system { FakeDisk }
import ./helpers { after_typing, file, has_move, say }
import ./session { Session }

with Fs, Disk, FileInfo, FileControl = FakeDisk.new()

const lost_ann = "Couldn't save ann. Type save and a new name to keep this season."

test "nothing is written until the player saves" {
  _ = after_typing("load ann\nmix\nroll\nfill\nbake\nsave\nsave ../ann\nseasons\nsleep\nmarket")
  expect Fs.changes_tried == 0
}

test "a season is saved mid-sheet, and then at each move that's accepted" {
  var sitting = after_typing("mix\nroll")
  saved = """
    Saved as ann (seed 1). Every move is kept from now on.
    [week 1, Friday, 2h left | $15.00 | fresh 0 | scraps 0]
    """

  expect say(edit sitting, "save Ann") == saved
  expect has_move("ann", "roll")

  changes = Fs.changes_tried
  expect say(edit sitting, "look\nmarket\ndance\nsave ANN") == saved
  expect Fs.changes_tried == changes

  _ = say(edit sitting, "bake")
  expect has_move("ann", "bake")
  expect Fs.files.keys() == ["seasons/ann.stall"]
}

test "a new name leaves the earlier file as it stands" {
  var sitting = after_typing("save ann\nmix")
  ann = file("ann")
  expect say(edit sitting, "save bob\nroll\nsave ann") == "There's already a season called ann."
  _ = say(edit sitting, "bake")
  expect file("ann") == ann
  expect has_move("bob", "bake")
}

test "a name that's taken is refused, even if its file is unreadable or the disk is full" {
  Fs.files["seasons/bad.stall"] = copy "hello\n".bytes
  Fs.free_bytes = each(0, 1_000_000)
  var sitting = Session(1)
  expect say(edit sitting, "save bad") == "There's already a season called bad."
  expect file("bad") == "hello\n"
}

test "a save that can't be written changes nothing" {
  var sitting = after_typing("save ann")
  Fs.free_bytes = 0
  expect say(edit sitting, "save bob") == "Couldn't save bob."
  Fs.free_bytes = 1_000_000
  _ = say(edit sitting, "mix")
  expect has_move("ann", "mix")
  expect Fs.files.keys() == ["seasons/ann.stall"]
}

test "a move that can't be written stands, and the season loses its name" {
  var sitting = after_typing("save ann")
  ann = file("ann")
  Fs.free_bytes = 0
  expect say(edit sitting, "mix") == """
    You mix 48 squares of fresh dough.
    [week 1, Friday, 3h left | $15.00 | fresh 48 | scraps 0]
    {lost_ann}
    """

  Fs.free_bytes = 1_000_000
  expect not say(edit sitting, "roll").contains("Couldn't")
  expect say(edit sitting, "save ann") == "There's already a season called ann."
  expect file("ann") == ann
  _ = say(edit sitting, "save bob")
  expect has_move("bob", "mix\nroll")
}

test "a file that's been changed or removed is left alone" {
  var sitting = after_typing("save ann")
  saved = file("ann") else panic("it was saved")
  changed: Text? = each(none, "", saved.replace("seed 1", "seed 2"), saved.repeat(9))
  if changed is some(text) {
    Fs.files["seasons/ann.stall"] = copy text.bytes
  } else {
    Fs.files.swap_remove("seasons/ann.stall")
  }

  expect say(edit sitting, each("mix", "save ann")).ends_with(lost_ann)
  expect not say(edit sitting, "sleep").contains("Couldn't")
  expect file("ann") == changed
}

test "if the last market can't be written, the player can still save it" {
  var sitting = after_typing("save ann\n" + "sleep\nmarket\n".repeat(5) + "sleep")
  Fs.free_bytes = 0
  market = sitting.respond("market")
  expect market.lines.last_items(2) == ["To play this season again, use --seed 1.", lost_ann]
  expect not market.is_last
  expect say(edit sitting, "mix") == "The season is over."
  expect say(edit sitting, "orders") == "The season is over.\n[finished with $20.00]"
  expect not sitting.respond("save bob").is_last

  Fs.free_bytes = 1_000_000
  expect sitting.respond("save bob").is_last
  expect file("bob")?.count("market") == 6
}

test "a loaded season replaces the one in play, and goes on being saved" {
  _ = after_typing("mix\nsave ann")
  var sitting = after_typing(each("roll", "mix\nsave bob"), seed: 2)
  bob = file("bob")
  expect say(edit sitting, "load ANN") == """
    Welcome back to ann (seed 1).
    The board is empty.
    Of 48 squares mixed: 0 in cookies, 0 in the bowl, 0 in the trash, 48 still to use.
    Orders for week 1 of 6:
      Madame Odile     2 rabbits, melting           $3.92 each  needs a cutter
      Reverend Pike    4 stars, tender or better    $2.04 each  needs a cutter
      The school       4 squares, chewy or better   $0.60 each  0 ready
    [week 1, Friday, 3h left | $15.00 | fresh 48 | scraps 0]
    """

  _ = say(edit sitting, "sleep")
  expect has_move("ann", "mix\nsleep")
  expect file("bob") == bob
}

// The game wrote this file before a plain `blend` held scraps back, as it now would for these
// rabbits.
test "a plain blend in an earlier version's file takes the scraps that it took then" {
  moves = "buy rabbit\nmix\nroll\nbake\nmix\nblend\nstamp rabbit c2 up\n"
  Fs.files["seasons/ann.stall"] = copy "Scraps and Sugar 1, seed 1\n{moves}check 59dcdb16\n".bytes
  var sitting = Session(2)
  expect say(edit sitting, "load ann").contains("56 of 64 squares are uncut.")
  expect say(edit sitting, "bake") == """
    Out of the oven, tender (toughness 3): 1 rabbit.
    You put 56 scraps in the bowl.
    [week 1, Friday, 0h left | $1.00 | fresh 0 | scraps 88 at toughness 2]
    """

  expect file("ann") == "Scraps and Sugar 2, seed 1\n{moves}bake\ncheck 4ff6e55d\n"
}

// The game wrote this file when each lift moved the later cuts' letters up.
test "an earlier version's file has the same cuts, lettered as if they had kept their letters" {
  moves = "mix\nroll\napprentice\nlift a\nlift a\nlift c\nstamp square c1 up\nlift a\nlift"
  saved = "Scraps and Sugar 1, seed 1\n{moves}\napprentice\nlift h\ncheck fe4b7f8f\n"
  Fs.files["seasons/ann.stall"] = copy saved.bytes
  var sitting = Session(2), resumed = Session(3)
  answer = say(edit sitting, "load ann")
  expect answer.lines()[1..8].map(line => line.first_bytes(20).trim_end()).join("\n") == """
         a b c d e f g h
      1     AAAA . .
      2 CCCCAAAA . .DDDD
      3 CCCCEEEEFFFFDDDD
      4 GGGGEEEEFFFFHHHH
      5 GGGGIIIIJJJJHHHH
      6    .IIIIJJJJ . .
    """

  // The file stays as it is until the next move, and counts as saved.
  expect say(edit sitting, "save ann").starts_with("Saved as ann")
  expect say(edit sitting, "load ann").starts_with("Welcome back")
  expect file("ann") == saved
  expect not say(edit sitting, "lift d").contains("Couldn't")
  _ = say(edit resumed, "load ann")
  expect resumed == sitting
}

test "a load that's refused says why, and changes nothing" {
  _ = after_typing("save idle" + "\nsleep\nmarket".repeat(6))
  Fs.files["seasons/empty.stall"] = []
  Fs.files["seasons/bad.stall"] = copy "hello\n".bytes
  io.make_folders("seasons/folder.stall")
  file_details.make_symlink("idle.stall", "seasons/link.stall")
  (name, reason) = each(
    ("ghost", "There's no season called ghost."),
    ("empty", "The season called empty can't be read."),
    ("bad", "The season called bad can't be read."),
    ("folder", "The season called folder can't be read."),
    ("link", "The season called link can't be read."),
    ("idle", "That season finished with $20.00."),
  )

  var named = after_typing("mix\nsave ann"), unsaved = after_typing("mix")
  before = (copy named, copy unsaved, Fs.changes_tried)
  expect say(edit named, "load {name}") == reason
  expect say(edit unsaved, "load {name}") == "This season isn't saved. Type save NAME first."
  expect (named, unsaved, Fs.changes_tried) == before
}

test "of two games with the same season, only the first to move keeps it" {
  var first = after_typing("save ann"), second = after_typing("load ann")
  expect not say(edit second, "mix").contains("Couldn't")
  ann = file("ann")
  expect say(edit first, each("mix", "sleep")).ends_with(lost_ann)
  expect file("ann") == ann
  expect say(edit first, "load ann") == "This season isn't saved. Type save NAME first."
  expect not say(edit second, "roll").contains("Couldn't")
}

test "seasons are listed in byte order of name, and other files aren't" {
  _ = after_typing("save idle" + "\nsleep\nmarket".repeat(6))
  _ = after_typing("save a-b\nbuy swan\nmix\nmix\nsave a\nsleep")
  for name in "7.stall Ann.stall a.STALL a_b.stall .stall a.stall.bak notes.txt".words() {
    Fs.files["seasons/{name}"] = []
  }

  var sitting = Session(1)
  expect say(edit sitting, "seasons") == """
    7: can't be read
    a: week 1, Saturday, -$5.00
    a-b: week 1, Friday, -$5.00
    idle: finished with $20.00
    [week 1, Friday, 4h left | $20.00 | fresh 0 | scraps 0]
    """
}

test "there are no saved seasons without a folder that has one" {
  Fs.files[each("notes.txt", "seasons", "seasons/notes.txt")] = []
  var sitting = Session(1)
  expect say(edit sitting, "seasons").starts_with("No saved seasons.\n[week 1")
}

test "a folder that can't be read isn't taken for an empty one" {
  var sitting = after_typing("save ann")
  file_details.chmod("seasons", 0)
  expect say(edit sitting, "seasons") == "The seasons folder can't be read."
  expect say(edit sitting, "load ann") == "The season called ann can't be read."
}

test "wherever a first save fails, it leaves the name free" {
  var sitting = after_typing("mix")
  step = each(0..12)
  Fs.failing_changes = [step]
  answer = say(edit sitting, "save ann")
  if step == 11 { expect answer.starts_with("Saved as ann") }  // So no step was left out.
  expect (answer == "Couldn't save ann.") == (file("ann") is none)

  Fs.failing_changes = []
  expect say(edit sitting, "save ann").starts_with("Saved as ann")
}
