// Whole sittings, word for word, through the real main on a simulated machine. Each file in
// test/transcripts is one case, on a disk of its own. Its lines are what the game prints after its
// opening, apart from these:
//
//     # a comment         at the top, says what the case shows
//     + seasons/a.stall   at the top, makes a file
//     | mix               adds a line to that file
//     $ scraps --seed 1   starts the game
//     > mix               is typed
//     = star-cutter       stands for test/answers/star-cutter.txt
//
// An answer of several lines that comes up more than once is kept in test/answers.
import server/scenarios { CommandResult, run_command, write_file }
import ./helpers { with_tool }

const transcripts: [(Str, Str)] = embed "../test/transcripts/"
const shared_answers: [(Str, Str)] = embed "../test/answers/"

fn named(files: [(Str, Str)], name: Str) -> Text {
  (_, text) = files.first_where(file => file.0 == name) else panic("there's no {name}")
  text
}

fn write_files(top: Str) {
  for file in top.split_text("\n+ ").list()[1..] {
    lines = file.trim_end().lines()
    write_file(lines[0], lines[1..].map(line => "{line.trim_prefix("| ")}\n").join(""))
  }
}

fn check_sitting(sitting: Str) {
  lines = sitting.lines()
  var input = "", output = named(shared_answers, "opening.txt") + "\n"
  for line in lines[1..] {
    match line.cut(' ') {
      (">", typed) => input.add("{typed else ""}\n")
      ("=", some(name)) => output.add(named(shared_answers, "{name}.txt"))
      else => output.add("{line}\n")
    }
  }

  expect run_command(lines[0], input: input) == CommandResult { stdout: "{output.trim_end()}\n\n" }
}

test "the game answers as each transcript says" with scenarios {
  name = each(transcripts.map(file => file.0))
  parts = named(transcripts, name).split_text("\n$ scraps ").map(part => copy part)
  expect parts.size > 1
  with_tool(() => {
    write_files(parts[0])
    for sitting in parts[1..] { check_sitting(sitting) }
  })
}
