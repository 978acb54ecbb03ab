import system { FakeDisk }
import ./helpers { after_typing }
import ./screens

with Fs, Disk, FileInfo, FileControl = FakeDisk.new()

fn read_back(contents: [u8]) -> Season? {
  Fs.files["season"] = copy contents
  file = io.open("season")
  decode(file).0 catch _ { none }
}

// What somebody who knows the format could write.
fn forged(body: Str) -> Text { "{body}check {crc.crc32(0, body).hex(8)}\n" }

const moves = """
  buy star
  mix
  roll
  stamp star d2 up
  apprentice square
  lift b
  bake
  sleep
  mix
  blend 10 30
  apprentice
  bake
  market
  mix
  roll 20
  """

// If this fails, then seasons that players have already saved no longer come back as they were.
test "a season that either version saved" {
  first = "Scraps and Sugar 1, seed 1\n{moves}\ncheck 43462399\n"
  second = "Scraps and Sugar 2, seed 1\n{moves}\ncheck c4e9ada9\n"
  season = read_back(each(first, second)) else panic("it can be read")
  expect season == after_typing(moves).keeper.season
  expect encode(season) == second
  expect (screens.board(season.game) + [screens.status(season.game)]).join("\n") == """
         a b c d e f                    This sheet is melting (toughness 0).
      1        .                        20 of 20 squares are uncut.
      2    . . . . .                    Still wanted:
      3  . . . . . .                      1 rabbit, melting
      4  . . . . . .                      3 rabbits, tender or better
      5      . .                          3 moons, chewy or better
                                          4 stars, however tough
    [week 2, Friday, 2h left | $9.31 | fresh 28 | scraps 0]
    """
}

test "a season with no moves comes back, whatever its seed" {
  season = Season(each(0, 7, u32.max_value()))
  expect read_back(encode(season)) == season
}

test "a file that's cut short anywhere is refused" {
  saved = forged("{each(Version.all).heading}1\n{moves}\n")
  expect read_back(saved) is not none
  for size in 0..saved.size { expect read_back(saved[..size]) is none }
}

test "a file with any one bit changed is refused" {
  saved = forged("{each(Version.all).heading}1\nmix\nroll 20\nstamp square c2 up\nlift\n")
  expect read_back(saved) is not none
  for at in 0..saved.size {
    for bit in 0..8 {
      var altered = copy saved.bytes
      altered[at] ^= u8(1 << bit)
      expect read_back(altered) is none
    }
  }
}

test "a file that's been edited is refused, even if its moves could be played" {
  saved = encode(after_typing("mix\nbuy star\nsleep").keeper.season)
  edited = each(
    saved + "\n",
    saved + "market\n",
    saved + saved,
    "\u{feff}" + saved,
    saved.replace("\n", "\r\n"),
    saved.replace("mix\n", ""),
    saved.replace("mix\n", "mix\nmix\n"),
    saved.replace("mix\nbuy star", "buy star\nmix"),
    saved.replace("seed 1", "seed 01"),
    saved.replace("Sugar 2", "Sugar 1"),
  )

  expect read_back(edited) is none
}

test "a right checksum doesn't let a file break the rules" {
  heading = each(Version.all).heading
  start = "{heading}1\nmix\nroll\n"
  expect read_back(forged(start + "stamp square c2 up\n")) is not none
  cheat: Text = each(
    "stamp square c2 up\nstamp square c2 up",
    "stamp square z99 up",
    "stamp square a9223372036854775807 up",
    "stamp swan c2 up",
    "stamp square c2 up\nlift b",
    "bake\nlift a",
    "buy swan\nbuy rabbit",
    "bake\nmix\nmix\nmix",
    "bake\n" + "sleep\nmarket\n".repeat(6) + "mix",
    "quit",
    "",
  )

  expect read_back(forged("{start}{cheat}\n")) is none
  expect read_back(forged("{heading}{each("-1", "4294967296", "")}\n")) is none
}

test "a right checksum doesn't let in a move that the game would spell differently" {
  start = "{each(Version.all).heading}1\nmix\nroll\nstamp square c2 up\n"
  expect read_back(forged(start + "lift a\n")) is not none
  line = each("lift A", "lift  a", "lift a ", "lift aa", "undo a", "undo", "fill", "square e2")
  expect read_back(forged("{start}{line}\n")) is none
}

test "no bytes crash the reader" (junk: List<u8>, line: Text) {
  heading = each(Version.all).heading
  expect read_back(junk) is none
  expect read_back(concat(["{heading}1\nmix\nroll\n", junk])) is none
  _ = read_back(forged("{heading}1\nmix\nroll\n{line}\n"))
}
