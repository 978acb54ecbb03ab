// `quit` and `load` warn just when a move would be lost, whatever has happened to a season's file.
import file_details
import io
import system { FakeDisk }
import ./helpers { after_typing, file, has_move, say }
import ./session { Reply, Session }

with Fs, Disk, FileInfo, FileControl = FakeDisk.new()

const ann: Path = "seasons/ann.stall"
const ann_is_gone = "The saved copy of ann has gone or changed."
const quit_warning = "This season isn't saved. Type save NAME, or quit again."

test "quit goes straight through when there's nothing to lose" {
  var sitting = after_typing(each("look", "roll", "mix\nsave ann", "save ann\nmix"))
  expect sitting.respond("quit").is_last
}

test "an unsaved season takes a second quit, on the very next line" {
  warning = Reply { lines: [quit_warning] }
  var sitting = after_typing("save ann")
  Fs.free_bytes = 0
  _ = say(edit sitting, "mix")
  expect sitting.respond("quit") == warning
  _ = say(edit sitting, each("", "dance", "quit now", "help", "sleep", "save bob", "load ann"))
  expect sitting.respond("quit") == warning
  expect sitting.respond(each("quit", "exit")).is_last
}

test "load doesn't drop a season whose file has been cut short" {
  var sitting = after_typing("save bob\nsave ann\nmix")
  Fs.files["seasons/ann.stall"].truncate(30)
  damaged = file("ann")
  refusal = "This season isn't saved. Type save NAME first."
  expect say(edit sitting, "load Bob!").starts_with("A name is 1 to 20")
  expect say(edit sitting, "load {each("bob", "ann", "ghost")}") == "{ann_is_gone}\n{refusal}"
  expect say(edit sitting, "load bob") == refusal
  expect say(edit sitting, "quit") == quit_warning

  _ = say(edit sitting, "save cat")
  expect has_move("cat", "mix")
  expect file("ann") == damaged
}

test "quit warns of a season whose file has been removed" {
  var sitting = after_typing("save ann\nmix")
  Fs.files.swap_remove("seasons/ann.stall")
  expect sitting.respond("quit") == Reply { lines: [ann_is_gone, quit_warning] }
  expect sitting.respond("quit").is_last
  expect file("ann") is none
}

// The rest meddles with the file in generated ways.

type Move = mix | roll | fill | undo | bake | sleep | market
type Moves = List<Move> where it.size <= 8
type Count = Int where 0 <= it <= 8

// What happens to the file behind the player's back. One that's `replaced` has the first `shared`
// of the player's moves, and then others.
type Event =
  | removed
  | cut_short(by: Count)
  | altered(at: u8)
  | linked
  | played_on(Moves)
  | finished
  | replaced(has_same_seed: Bool, shared: Count, then: Moves)

type Events = List<Event> where it.size <= 3

// What a file gives back.
data Story { seed: u32, moves: List<Move> }

// Returns the moves that were accepted. A refusal is one line, and any other answer is more.
fn play(edit sitting: Session, moves: [Move]) -> List<Move> {
  var accepted = List<Move>()
  for move in moves {
    if sitting.respond(move.name).lines.size > 1 { accepted.push(move) }
  }

  accepted
}

fn save_as_ann(edit sitting: Session) {
  expect sitting.respond("save ann").lines[0].starts_with("Saved as ann")
}

fn play_on(saved: Story, moves: [Move]) -> Story {
  var other = Session(9)
  if not other.respond("load ann").lines[0].starts_with("Welcome back") { return saved }
  Story { ..saved, moves: saved.moves + play(edit other, moves) }
}

// Returns what the file gives back afterward, or none if it can't be loaded.
fn happen(event: Event, saved: Story?, mine: Story) -> Story? {
  match event {
    :removed => io.remove(ann)
    :cut_short(by) => if saved is not none {
      contents = io.read(ann)
      io.save(ann, contents[..contents.size - 1 - by])
    }
    :altered(at) => if saved is not none {
      var contents = io.read(ann)
      contents[at % contents.size] ^= 1
      io.save(ann, contents)
    }
    :linked => if saved is not none {
      io.rename(ann, "seasons/moved")
      file_details.make_symlink("moved", ann)
    }
    :played_on(moves) => return play_on(try saved, moves)
    :finished => {
      week: List<Move> = [:bake, :sleep, :market]
      return play_on(try saved, List.filled(6, week).flat_map(moves => moves))
    }
    :replaced(has_same_seed, shared, then) => {
      io.remove(ann)
      seed = if has_same_seed { mine.seed } else { mine.seed +% 1 }
      var other = Session(seed)
      moves = play(edit other, mine.moves.first_items(shared) + then)
      save_as_ann(edit other)
      return Story { seed, moves }
    }
  }

  none
}

test "quit and load warn just when the file wouldn't give back every move" (
  seed: u32,
  moves: Moves,
  events: Events,
) {
  var sitting = Session(seed)
  _ = sitting.respond("save bob")
  save_as_ann(edit sitting)
  mine = Story { seed, moves: play(edit sitting, moves) }
  var saved: Story? = mine
  for event in events { saved = happen(event, saved, mine) }

  is_safe = mine.moves.is_empty()
    or (saved is some(story) and story.seed == seed and story.moves.starts_with(mine.moves))
  changes = Fs.changes_tried
  for line in ["quit", "load bob", "load ann"] {
    var leaving = copy sitting
    reply = leaving.respond(line)
    if is_safe {
      expect not reply.lines.any(each => each.contains("saved"))
      expect reply.is_last == (line == "quit")
    } else {
      advice = if line == "quit" { ", or quit again" } else { " first" }
      expect reply.lines.join("\n") == """
        The saved copy of ann has gone or changed.
        This season isn't saved. Type save NAME{advice}.
        """

      // The season is still in play, and has no name.
      expect not reply.is_last
      var unsaved = Session(seed)
      _ = play(edit unsaved, moves)
      _ = unsaved.respond(line)
      expect leaving == unsaved
    }
  }

  expect Fs.changes_tried == changes
}
