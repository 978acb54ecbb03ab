// A season as text: a heading with its seed, each move as the player would type it, and a checksum.
//
//     Scraps and Sugar 2, seed 7
//     mix
//     roll 20
//     check 0123abcd
//
// It's read by playing the moves again, so no file can give a season that a player couldn't reach.
// That also means that a change to the rules, or to how a seed is used, needs a new heading.
// A `blend` with no amounts is always the usual blend. One that held scraps back has its amount.
import crc
import io
import ./commands
import ./game { Action, Game }
import ./season { Season }

// In a file that lifts by place, `lift b` means the second oldest cut that's on the sheet, whatever
// its letter. Such a file is still read, and the next move rewrites it.
table Version | heading: Str {
  by_place    | "Scraps and Sugar 1, seed "
  by_letter   | "Scraps and Sugar 2, seed "
}

const check_label = "check "

// This is longer than any line that's written, so a huge file of anything else is never read whole.
const max_line_bytes = 64

pub data Damaged {}

pub fn encode(season: Season) -> Text {
  var body = heading_line(:by_letter, season.game.seed)
  for action in season.moves { body.add("{commands.spell(action)}\n") }
  with_check(body)
}

fn heading_line(version: Version, seed: u32) -> Text { "{version.heading}{seed}\n" }

fn with_check(take body: Text) -> Text {
  check = crc.crc32(0, body).hex(8)
  body + "{check_label}{check}\n"
}

// Returns the season and the file's text. Only accepts a file that is, byte for byte, what its
// version of the game writes for the season in it.
pub fn decode(file: io.File) -> (Season, Text) {
  (season, expected) = replay(file.reader())
  if file.read_all(max_bytes: expected.size) != expected.bytes { fail Damaged {} }
  (season, expected)
}

// Also returns the text that the file should hold. That's built from the lines as they're read, and
// not by `encode`, which would spell the lifts of a `by_place` file differently.
fn replay(take input: io.Reader) -> (Season, Text) {
  (version, seed) = parse_heading(next_line(edit input)) else fail Damaged {}
  var season = Season(seed), body = heading_line(version, seed)
  loop {
    line = next_line(edit input)
    if line.starts_with(check_label) { return (season, with_check(body)) }
    action = parse_move(line, version, season.game) else fail Damaged {}
    season.play_as_saved(action) catch _ { fail Damaged {} }
    body.add("{line}\n")
  }
}

fn parse_heading(line: Str) -> (Version, u32)? {
  version = try Version.all.first_where(each => line.starts_with(each.heading))
  (version, try u32.of(try line.trim_prefix(version.heading).to_int()))
}

// Returns none unless the line is a move, spelled just as the game writes it.
fn parse_move(line: Str, version: Version, game: Game) -> Action? {
  if version is :by_place and lifted_place(line) is some(place) {
    sheet = try game.kitchen.board
    return :lift((try sheet.cuts.get(place)).letter)
  }

  action = commands.parse_saved(line) catch _ { return none }
  if commands.spell(action) == line { action } else { none }
}

// Reads `lift a` as place 0, `lift b` as place 1, and so on.
fn lifted_place(line: Str) -> Int? {
  [mark] = (try line.strip_prefix("lift ")).bytes else return none
  if mark is 'a'..='z' { mark - 'a' } else { none }
}

fn next_line(edit input: io.Reader) -> Text {
  line = input.read_line(max_line_bytes) else fail Damaged {}
  line.into_text() else fail Damaged {}
}
