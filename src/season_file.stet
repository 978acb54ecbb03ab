// A season as text: a heading with its seed, each move as the player would type it, and a checksum.
//
//     Scraps and Sugar 1, seed 7
//     mix
//     roll 20
//     check 0123abcd
//
// It's read by playing the moves again, so no file can give a season that a player couldn't reach.
// That also means that a change to the rules, or to how a seed is used, needs a new heading.
// A `blend` with no amounts is always the usual blend. One that held scraps back has its amount.
import crc
import io
import ./commands
import ./season { Season }

const heading = "Scraps and Sugar 1, seed "
const check_label = "check "

// This is longer than any line that's written, so a huge file of anything else is never read whole.
const max_line_bytes = 64

pub data Damaged {}

pub fn encode(season: Season) -> Text {
  var text = "{heading}{season.game.seed}\n"
  for action in season.moves { text.add("{commands.spell(action)}\n") }
  text + "{check_label}{crc.crc32(0, text).hex(8)}\n"
}

// Only accepts a file that is, byte for byte, what `encode` gives for the season in it.
pub fn decode(file: io.File) -> Season {
  season = replay(file.reader())
  expected = encode(season)
  if file.read_all(max_bytes: expected.size) != expected.bytes { fail Damaged {} }
  season
}

fn replay(take input: io.Reader) -> Season {
  first_line = next_line(edit input)
  number = first_line.strip_prefix(heading)?.to_int() else fail Damaged {}
  var season = Season(u32.of(number) else fail Damaged {})
  loop {
    line = next_line(edit input)
    if line.starts_with(check_label) { return season }
    command = commands.parse(line) catch _ { fail Damaged {} }
    :act(action) = command else fail Damaged {}
    season.act(action) catch _ { fail Damaged {} }
  }
}

fn next_line(edit input: io.Reader) -> Text {
  line = input.read_line(max_line_bytes) else fail Damaged {}
  line.into_text() else fail Damaged {}
}
