// Plays the example in README.md, from top to bottom. Each line of a `typed` block has to be
// accepted, and a `printed` block is the answer to the line before it.
import system { FakeDisk }
import ./helpers { say }
import ./session { Session }

with Fs, Disk, FileInfo, FileControl = FakeDisk.new()

const readme: Str = embed "../README.md"

test "the README's example runs as shown" {
  var sitting = Session(1), answer = ""
  for block in readme.split_text("\n```") {
    if block.strip_prefix("typed\n") is some(lines) {
      for line in lines.lines() {
        answer = say(edit sitting, line)
        expect answer.ends_with("]")  // A refusal has no status line.
      }
    }

    if block.strip_prefix("printed\n") is some(shown) { expect answer == shown }
  }

  expect answer.starts_with("Welcome back") and sitting.game().week == 2
}
