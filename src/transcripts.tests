// Whole sittings, word for word, through the real main on a simulated machine. Each file in
// test/transcripts is one case, on a disk of its own. Its lines are what the game prints after its
// opening, apart from these:
//
//     # a comment         at the top, says what the case shows
//     + seasons/a.stall   at the top, makes a file
//     | mix               adds a line to that file
//     $ scraps --seed 1   starts the game
//     > mix               is typed
//     = star-cutter       stands for test/answers/star-cutter.txt
//
// An answer of several lines that comes up more than once is kept in test/answers.
import server/scenarios { CommandResult, run_command, write_file }
import ./main

const transcripts: [(Str, Str)] = embed "../test/transcripts/"
const shared_answers: [(Str, Str)] = embed "../test/answers/"

fn named(files: [(Str, Str)], name: Str) -> Text {
  (_, text) = files.first_where(file => file.0 == name) else panic("there's no {name}")
  text
}

fn write_files(top: Str) {
  for file in top.split_text("\n+ ").list()[1..] {
    lines = file.trim_end().lines()
    write_file(lines[0], lines[1..].map(line => "{line.trim_prefix("| ")}\n").join(""))
  }
}

fn check_sitting(sitting: Str) {
  lines = sitting.lines()
  var input = "", output = named(shared_answers, "opening.txt") + "\n"
  for line in lines[1..] {
    match line.cut(' ') {
      (">", typed) => input.add("{typed else ""}\n")
      ("=", some(name)) => output.add(named(shared_answers, "{name}.txt"))
      else => output.add("{line}\n")
    }
  }

  expect run_command(lines[0], input: input) == CommandResult { stdout: "{output.trim_end()}\n\n" }
}

test "the game answers as each transcript says" with scenarios {
  name = each(transcripts.map(file => file.0))
  parts = named(transcripts, name).split_text("\n$ scraps ").map(part => copy part)
  expect parts.size > 1
  scenarios.run(main.main, autostart: false, () => {
    write_files(parts[0])
    for sitting in parts[1..] { check_sitting(sitting) }
  })
}

const opening = """
  SCRAPS AND SUGAR

  You have a cookie stall, a square cutter and $20.00. Awkward shapes sell best,
  but they leave the most scraps, and scraps get tougher each time they're rolled.
  You bake on Friday and Saturday morning, and then it's off to market.
  End the 6 weeks with $200.00 to win the Golden Rolling Pin.

  To begin, type these one at a time: buy star, mix, roll, star d2, fill, bake.
  Type help for the rest.
  Type save NAME to keep your season, and load NAME to come back to it.

  Orders for week 1 of 6:
    Madame Odile     2 rabbits, melting           $3.92 each  needs a cutter
    Reverend Pike    4 stars, tender or better    $2.04 each  needs a cutter
    The school       4 squares, chewy or better   $0.60 each  0 ready
  [week 1, Friday, 4h left | $20.00 | fresh 0 | scraps 0]
  """

fn check(seed: Int, input: Str, answers: Str) {
  expect run_command("--seed {seed}", input: input)
    == CommandResult { stdout: "{opening}\n\n{answers}\n\n" }
}

test "a plain blend holds scraps back for Madame Odile" with scenarios {
  scenarios.run(main.main, autostart: false, () => {
    check(
      1,
      "buy rabbit\nmix\nroll\nsquare c2\nsquare e2\nsquare a2\nsquare g2\n"
        + "square a4\nsquare c4\nsquare e4\nsquare g4\nbake\nmix\nblend\nrabbit c1\n",
      """
        rabbit: 8 squares, sells for $2.80. The cutter is yours.
            up          right       down        left
            ()  ##        ()####      ()        ()####
            ##  ##      ####        ######          ####
            ######        ######    ##  ##      ######
              ##                    ##  ##
        [week 1, Friday, 4h left | $11.00 | fresh 0 | scraps 0]

        You mix 48 squares of fresh dough.
        [week 1, Friday, 3h left | $6.00 | fresh 48 | scraps 0]

             a b c d e f g h                This sheet is melting (toughness 0).
          1      . . . .                    48 of 48 squares are uncut.
          2  . . . . . . . .                Still wanted:
          3  . . . . . . . .                  2 rabbits, melting
          4  . . . . . . . .                  4 stars, tender or better
          5  . . . . . . . .                  4 squares, chewy or better
          6    . . . . . . .
          7      . . . . .
        [week 1, Friday, 2h left | $6.00 | fresh 0 | scraps 0]

             a b c d e f g h                This sheet is melting (toughness 0).
          1      . . . .                    44 of 48 squares are uncut.
          2  . .AAAA . . . .                Cut: 1 square
          3  . .AAAA . . . .                Still wanted:
          4  . . . . . . . .                  2 rabbits, melting
          5  . . . . . . . .                  4 stars, tender or better
          6    . . . . . . .                  3 squares, chewy or better
          7      . . . . .
        [week 1, Friday, 2h left | $6.00 | fresh 0 | scraps 0]

             a b c d e f g h                This sheet is melting (toughness 0).
          1      . . . .                    40 of 48 squares are uncut.
          2  . .AAAABBBB . .                Cut: 2 squares
          3  . .AAAABBBB . .                Still wanted:
          4  . . . . . . . .                  2 rabbits, melting
          5  . . . . . . . .                  4 stars, tender or better
          6    . . . . . . .                  2 squares, chewy or better
          7      . . . . .
        [week 1, Friday, 2h left | $6.00 | fresh 0 | scraps 0]

             a b c d e f g h                This sheet is melting (toughness 0).
          1      . . . .                    36 of 48 squares are uncut.
          2 CCCCAAAABBBB . .                Cut: 3 squares
          3 CCCCAAAABBBB . .                Still wanted:
          4  . . . . . . . .                  2 rabbits, melting
          5  . . . . . . . .                  4 stars, tender or better
          6    . . . . . . .                  1 square, chewy or better
          7      . . . . .
        [week 1, Friday, 2h left | $6.00 | fresh 0 | scraps 0]

             a b c d e f g h                This sheet is melting (toughness 0).
          1      . . . .                    32 of 48 squares are uncut.
          2 CCCCAAAABBBBDDDD                Cut: 4 squares
          3 CCCCAAAABBBBDDDD                Still wanted:
          4  . . . . . . . .                  2 rabbits, melting
          5  . . . . . . . .                  4 stars, tender or better
          6    . . . . . . .
          7      . . . . .
        [week 1, Friday, 2h left | $6.00 | fresh 0 | scraps 0]

             a b c d e f g h                This sheet is melting (toughness 0).
          1      . . . .                    28 of 48 squares are uncut.
          2 CCCCAAAABBBBDDDD                Cut: 5 squares
          3 CCCCAAAABBBBDDDD                Still wanted:
          4 EEEE . . . . . .                  2 rabbits, melting
          5 EEEE . . . . . .                  4 stars, tender or better
          6    . . . . . . .
          7      . . . . .
        [week 1, Friday, 2h left | $6.00 | fresh 0 | scraps 0]

             a b c d e f g h                This sheet is melting (toughness 0).
          1      . . . .                    24 of 48 squares are uncut.
          2 CCCCAAAABBBBDDDD                Cut: 6 squares
          3 CCCCAAAABBBBDDDD                Still wanted:
          4 EEEEFFFF . . . .                  2 rabbits, melting
          5 EEEEFFFF . . . .                  4 stars, tender or better
          6    . . . . . . .
          7      . . . . .
        [week 1, Friday, 2h left | $6.00 | fresh 0 | scraps 0]

             a b c d e f g h                This sheet is melting (toughness 0).
          1      . . . .                    20 of 48 squares are uncut.
          2 CCCCAAAABBBBDDDD                Cut: 7 squares
          3 CCCCAAAABBBBDDDD                Still wanted:
          4 EEEEFFFFGGGG . .                  2 rabbits, melting
          5 EEEEFFFFGGGG . .                  4 stars, tender or better
          6    . . . . . . .
          7      . . . . .
        [week 1, Friday, 2h left | $6.00 | fresh 0 | scraps 0]

             a b c d e f g h                This sheet is melting (toughness 0).
          1      . . . .                    16 of 48 squares are uncut.
          2 CCCCAAAABBBBDDDD                Cut: 8 squares
          3 CCCCAAAABBBBDDDD                Still wanted:
          4 EEEEFFFFGGGGHHHH                  2 rabbits, melting
          5 EEEEFFFFGGGGHHHH                  4 stars, tender or better
          6    . . . . . . .
          7      . . . . .
        [week 1, Friday, 2h left | $6.00 | fresh 0 | scraps 0]

        Out of the oven, melting (toughness 0): 8 squares.
        You put 16 scraps in the bowl.
        [week 1, Friday, 2h left | $6.00 | fresh 0 | scraps 16 at toughness 0]

        You mix 48 squares of fresh dough.
        [week 1, Friday, 1h left | $1.00 | fresh 48 | scraps 16 at toughness 0]

        You hold back 4 scraps, so that Madame Odile will enjoy this sheet.
             a b c d e f g h i              This sheet is melting (toughness 2).
          1      . . . .                    60 of 60 squares are uncut.
          2    . . . . . . .                Still wanted:
          3  . . . . . . . .                  2 rabbits, melting
          4  . . . . . . . . .                4 stars, tender or better
          5  . . . . . . . . .
          6  . . . . . . . . .
          7    . . . . . . . .
          8      . . . . . .
        [week 1, Friday, 0h left | $1.00 | fresh 0 | scraps 4 at toughness 0]

             a b c d e f g h i              This sheet is melting (toughness 2).
          1     AA .AA .                    52 of 60 squares are uncut.
          2    .AA .AA . . .                Cut: 1 rabbit
          3  . .AAAAAA . . .                Still wanted:
          4  . . .AA . . . . .                1 rabbit, melting
          5  . . . . . . . . .                4 stars, tender or better
          6  . . . . . . . . .
          7    . . . . . . . .
          8      . . . . . .
        [week 1, Friday, 0h left | $1.00 | fresh 0 | scraps 4 at toughness 0]
        """,
    )
  })
}

test "a plain blend passes over a regular whose cutter isn't owned" with scenarios {
  scenarios.run(main.main, autostart: false, () => {
    check(
      2,
      "buy star\nmix\nroll 16\nbake\nmix\nblend\n",
      """
        star: 6 squares, sells for $1.70. The cutter is yours.
            up          right       down        left
              ()        ()##        ()  ##        ()##
            ######        ####      ######      ####
            ##  ##      ####          ##          ####
        [week 1, Friday, 4h left | $15.00 | fresh 0 | scraps 0]

        You mix 48 squares of fresh dough.
        [week 1, Friday, 3h left | $10.00 | fresh 48 | scraps 0]

             a b c d e                      This sheet is melting (toughness 0).
          1    . . .                        16 of 16 squares are uncut.
          2  . . . . .                      Still wanted:
          3  . . . . .                        2 rabbits, melting
          4    . . .                          4 stars, tender or better
                                              4 squares, chewy or better
        [week 1, Friday, 2h left | $10.00 | fresh 32 | scraps 0]

        Nothing was cut, so the whole sheet goes in the bowl.
        [week 1, Friday, 2h left | $10.00 | fresh 32 | scraps 16 at toughness 0]

        You mix 48 squares of fresh dough.
        [week 1, Friday, 1h left | $5.00 | fresh 80 | scraps 16 at toughness 0]

             a b c d e f g h i j            This sheet is tender (toughness 3).
          1            .                    64 of 64 squares are uncut.
          2      . . . . . .                Still wanted:
          3    . . . . . . . .                2 rabbits, melting
          4  . . . . . . . . . .              4 stars, tender or better
          5  . . . . . . . . . .              4 squares, chewy or better
          6  . . . . . . . . .
          7  . . . . . . . . .
          8  . . . . . . . .
          9      . . .
        [week 1, Friday, 0h left | $5.00 | fresh 32 | scraps 0]
        """,
    )
  })
}

test "a plain blend passes over a regular whose order is covered" with scenarios {
  scenarios.run(main.main, autostart: false, () => {
    check(
      1,
      "buy star\nbuy rabbit\nmix\nroll\nstar d2\nfill\nbake\nmix\nblend\n",
      """
        star: 6 squares, sells for $1.70. The cutter is yours.
            up          right       down        left
              ()        ()##        ()  ##        ()##
            ######        ####      ######      ####
            ##  ##      ####          ##          ####
        [week 1, Friday, 4h left | $15.00 | fresh 0 | scraps 0]

        rabbit: 8 squares, sells for $2.80. The cutter is yours.
            up          right       down        left
            ()  ##        ()####      ()        ()####
            ##  ##      ####        ######          ####
            ######        ######    ##  ##      ######
              ##                    ##  ##
        [week 1, Friday, 4h left | $6.00 | fresh 0 | scraps 0]

        You mix 48 squares of fresh dough.
        [week 1, Friday, 3h left | $1.00 | fresh 48 | scraps 0]

             a b c d e f g h                This sheet is melting (toughness 0).
          1      . . . .                    48 of 48 squares are uncut.
          2  . . . . . . . .                Still wanted:
          3  . . . . . . . .                  2 rabbits, melting
          4  . . . . . . . .                  4 stars, tender or better
          5  . . . . . . . .                  4 squares, chewy or better
          6    . . . . . . .
          7      . . . . .
        [week 1, Friday, 2h left | $1.00 | fresh 0 | scraps 0]

             a b c d e f g h                This sheet is melting (toughness 0).
          1      . . . .                    42 of 48 squares are uncut.
          2  . . .AA . . . .                Cut: 1 star
          3  . .AAAAAA . . .                Still wanted:
          4  . .AA .AA . . .                  2 rabbits, melting
          5  . . . . . . . .                  3 stars, tender or better
          6    . . . . . . .                  4 squares, chewy or better
          7      . . . . .
        [week 1, Friday, 2h left | $1.00 | fresh 0 | scraps 0]

        Your apprentice squeezes in 1 square, 1 star, 2 rabbits, for $1.00.
             a b c d e f g h                This sheet is melting (toughness 0).
          1      . . . .                    16 of 48 squares are uncut.
          2 EEEE .AA .BB .BB                Cut: 1 square, 2 stars, 2 rabbits
          3 EEEEAAAAAABB .BB                Still wanted:
          4  .CCAACCAABBBBBB                  2 stars, tender or better
          5  .CC .CCDDDDBB .                  3 squares, chewy or better
          6   CCCCCC .DDDD .
          7     CC .DDDD .
        [week 1, Friday, 2h left | $0.00 | fresh 0 | scraps 0]

        Out of the oven, melting (toughness 0): 1 square, 2 stars, 2 rabbits.
        You put 16 scraps in the bowl.
        [week 1, Friday, 2h left | $0.00 | fresh 0 | scraps 16 at toughness 0]

        You mix 48 squares of fresh dough. The miller puts it on your tab.
        [week 1, Friday, 1h left | -$5.00 | fresh 48 | scraps 16 at toughness 0]

             a b c d e f g h i              This sheet is tender (toughness 3).
          1    . . . . .                    64 of 64 squares are uncut.
          2  . . . . . . . .                Still wanted:
          3  . . . . . . . . .                2 stars, tender or better
          4  . . . . . . . . .                3 squares, chewy or better
          5  . . . . . . . . .
          6  . . . . . . . . .
          7    . . . . . . . .
          8      . . . . . .
          9            .
        [week 1, Friday, 0h left | -$5.00 | fresh 0 | scraps 0]
        """,
    )
  })
}

test "scraps that are held back make room for fresh dough, and stay as they were" with scenarios {
  scenarios.run(main.main, autostart: false, () => {
    check(
      3,
      "buy rabbit\nmix\nroll\nbake\nmix\nmix\nsleep\nblend\nlook\n",
      """
        rabbit: 8 squares, sells for $2.80. The cutter is yours.
            up          right       down        left
            ()  ##        ()####      ()        ()####
            ##  ##      ####        ######          ####
            ######        ######    ##  ##      ######
              ##                    ##  ##
        [week 1, Friday, 4h left | $11.00 | fresh 0 | scraps 0]

        You mix 48 squares of fresh dough.
        [week 1, Friday, 3h left | $6.00 | fresh 48 | scraps 0]

             a b c d e f g h i              This sheet is melting (toughness 0).
          1        . . . . .                48 of 48 squares are uncut.
          2      . . . . . . .              Still wanted:
          3    . . . . . . . .                2 rabbits, melting
          4  . . . . . . . . .                4 stars, tender or better
          5  . . . . . . . .                  4 squares, chewy or better
          6    . . . . . .
          7    . . . . .
        [week 1, Friday, 2h left | $6.00 | fresh 0 | scraps 0]

        Nothing was cut, so the whole sheet goes in the bowl.
        [week 1, Friday, 2h left | $6.00 | fresh 0 | scraps 48 at toughness 0]

        You mix 48 squares of fresh dough.
        [week 1, Friday, 1h left | $1.00 | fresh 48 | scraps 48 at toughness 0]

        You mix 48 squares of fresh dough. The miller puts it on your tab.
        [week 1, Friday, 0h left | -$4.00 | fresh 96 | scraps 48 at toughness 0]

        You wrap up the scraps and sleep. By morning they've dried out a little.
        [week 1, Saturday, 3h left | -$4.00 | fresh 96 | scraps 48 at toughness 3]

        You hold back 7 scraps, so that Madame Odile will enjoy this sheet.
             a b c d e f g h i j k          This sheet is melting (toughness 2).
          1        . . .                    64 of 64 squares are uncut.
          2    . . . . . . .                Still wanted:
          3  . . . . . . . . . .              2 rabbits, melting
          4  . . . . . . . . . . .            4 stars, tender or better
          5    . . . . . . . . . .            4 squares, chewy or better
          6    . . . . . . . . . .
          7      . . . . . . . .
          8          . . . . .
        [week 1, Saturday, 2h left | -$4.00 | fresh 41 | scraps 39 at toughness 3]

             a b c d e f g h i j k          This sheet is melting (toughness 2).
          1        . . .                    64 of 64 squares are uncut.
          2    . . . . . . .                Still wanted:
          3  . . . . . . . . . .              2 rabbits, melting
          4  . . . . . . . . . . .            4 stars, tender or better
          5    . . . . . . . . . .            4 squares, chewy or better
          6    . . . . . . . . . .
          7      . . . . . . . .
          8          . . . . .
        Of 144 squares mixed: 0 in cookies, 39 in the bowl, 0 in the trash, 105 still to use.
        [week 1, Saturday, 2h left | -$4.00 | fresh 41 | scraps 39 at toughness 3]
        """,
    )
  })
}

test "scraps are held back down to a sheet of 32 squares" with scenarios {
  scenarios.run(main.main, autostart: false, () => {
    check(
      4,
      "buy rabbit\nmix\nroll 22\nbake\nblend\nbake\nblend\n",
      """
        rabbit: 8 squares, sells for $2.80. The cutter is yours.
            up          right       down        left
            ()  ##        ()####      ()        ()####
            ##  ##      ####        ######          ####
            ######        ######    ##  ##      ######
              ##                    ##  ##
        [week 1, Friday, 4h left | $11.00 | fresh 0 | scraps 0]

        You mix 48 squares of fresh dough.
        [week 1, Friday, 3h left | $6.00 | fresh 48 | scraps 0]

             a b c d e f                    This sheet is melting (toughness 0).
          1    . . . .                      22 of 22 squares are uncut.
          2    . . . . .                    Still wanted:
          3  . . . . . .                      2 rabbits, melting
          4    . . . . .                      4 stars, tender or better
          5      . .                          4 squares, chewy or better
        [week 1, Friday, 2h left | $6.00 | fresh 26 | scraps 0]

        Nothing was cut, so the whole sheet goes in the bowl.
        [week 1, Friday, 2h left | $6.00 | fresh 26 | scraps 22 at toughness 0]

        You hold back 16 scraps, so that Madame Odile will enjoy this sheet.
             a b c d e f g                  This sheet is melting (toughness 2).
          1      . . . .                    32 of 32 squares are uncut.
          2  . . . . . . .                  Still wanted:
          3  . . . . . . .                    2 rabbits, melting
          4  . . . . . . .                    4 stars, tender or better
          5  . . . . . .                      4 squares, chewy or better
          6      .
        [week 1, Friday, 1h left | $6.00 | fresh 0 | scraps 16 at toughness 0]

        Nothing was cut, so the whole sheet goes in the bowl.
        [week 1, Friday, 1h left | $6.00 | fresh 0 | scraps 48 at toughness 2]

        There isn't enough fresh dough. Mix a batch first.
        """,
    )
  })
}

test "a plain blend moves on to the next regular who can be pleased" with scenarios {
  scenarios.run(main.main, autostart: false, () => {
    check(
      5,
      "buy star\nbuy rabbit\nmix\nroll 23\nbake\nreroll\nbake\nblend\n",
      """
        star: 6 squares, sells for $1.70. The cutter is yours.
            up          right       down        left
              ()        ()##        ()  ##        ()##
            ######        ####      ######      ####
            ##  ##      ####          ##          ####
        [week 1, Friday, 4h left | $15.00 | fresh 0 | scraps 0]

        rabbit: 8 squares, sells for $2.80. The cutter is yours.
            up          right       down        left
            ()  ##        ()####      ()        ()####
            ##  ##      ####        ######          ####
            ######        ######    ##  ##      ######
              ##                    ##  ##
        [week 1, Friday, 4h left | $6.00 | fresh 0 | scraps 0]

        You mix 48 squares of fresh dough.
        [week 1, Friday, 3h left | $1.00 | fresh 48 | scraps 0]

             a b c d e f                    This sheet is melting (toughness 0).
          1      . .                        23 of 23 squares are uncut.
          2  . . . . . .                    Still wanted:
          3  . . . . . .                      2 rabbits, melting
          4    . . . . .                      4 stars, tender or better
          5      . . . .                      4 squares, chewy or better
        [week 1, Friday, 2h left | $1.00 | fresh 25 | scraps 0]

        Nothing was cut, so the whole sheet goes in the bowl.
        [week 1, Friday, 2h left | $1.00 | fresh 25 | scraps 23 at toughness 0]

             a b c d e f g                  This sheet is chewy (toughness 10).
          1    . . . . .                    23 of 23 squares are uncut.
          2  . . . . . . .                  Still wanted:
          3    . . . . . .                    2 rabbits, melting
          4    . . . . .                      4 stars, tender or better
                                              4 squares, chewy or better
        [week 1, Friday, 1h left | $1.00 | fresh 25 | scraps 0]

        Nothing was cut, so the whole sheet goes in the bowl.
        [week 1, Friday, 1h left | $1.00 | fresh 25 | scraps 23 at toughness 10]

        You hold back 3 scraps, so that Reverend Pike will enjoy this sheet.
             a b c d e f g h i              This sheet is tender (toughness 9).
          1    . . . . .                    45 of 45 squares are uncut.
          2  . . . . . . . .                Still wanted:
          3  . . . . . . . .                  2 rabbits, melting
          4  . . . . . . . . .                4 stars, tender or better
          5  . . . . . . . . .                4 squares, chewy or better
          6      . . . . . .
        [week 1, Friday, 0h left | $1.00 | fresh 0 | scraps 3 at toughness 10]
        """,
    )
  })
}

test "a blend's amounts and refusals are as they were" with scenarios {
  scenarios.run(main.main, autostart: false, () => {
    check(
      6,
      "buy rabbit\nblend\nmix\nroll 7\nbake\nsleep\nblend 7 20\nblend\nbake\nblend 27\nbake\nblend\n",
      """
        rabbit: 8 squares, sells for $2.80. The cutter is yours.
            up          right       down        left
            ()  ##        ()####      ()        ()####
            ##  ##      ####        ######          ####
            ######        ######    ##  ##      ######
              ##                    ##  ##
        [week 1, Friday, 4h left | $11.00 | fresh 0 | scraps 0]

        There aren't enough scraps in the bowl.

        You mix 48 squares of fresh dough.
        [week 1, Friday, 3h left | $6.00 | fresh 48 | scraps 0]

             a b c d                        This sheet is melting (toughness 0).
          1    .                            7 of 7 squares are uncut.
          2  . . . .                        Still wanted:
          3    . .                            2 rabbits, melting
                                              4 stars, tender or better
                                              4 squares, chewy or better
        [week 1, Friday, 2h left | $6.00 | fresh 41 | scraps 0]

        Nothing was cut, so the whole sheet goes in the bowl.
        [week 1, Friday, 2h left | $6.00 | fresh 41 | scraps 7 at toughness 0]

        You wrap up the scraps and sleep. By morning they've dried out a little.
        [week 1, Saturday, 3h left | $6.00 | fresh 41 | scraps 7 at toughness 3]

             a b c d e f g                  This sheet is tender (toughness 4).
          1      . .                        27 of 27 squares are uncut.
          2  . . . . . .                    Still wanted:
          3  . . . . . . .                    2 rabbits, melting
          4  . . . . . . .                    4 stars, tender or better
          5    . . . . .                      4 squares, chewy or better
        [week 1, Saturday, 2h left | $6.00 | fresh 21 | scraps 0]

        There's a sheet on the board. Bake it first.

        Nothing was cut, so the whole sheet goes in the bowl.
        [week 1, Saturday, 2h left | $6.00 | fresh 21 | scraps 27 at toughness 4]

             a b c d e f g h i              This sheet is tender (toughness 8).
          1          . . .                  48 of 48 squares are uncut.
          2      . . . . . . .              Still wanted:
          3    . . . . . . . .                2 rabbits, melting
          4  . . . . . . . . .                4 stars, tender or better
          5  . . . . . . . . .                4 squares, chewy or better
          6    . . . . . . .
          7      . . . . .
        [week 1, Saturday, 1h left | $6.00 | fresh 0 | scraps 0]

        Nothing was cut, so the whole sheet goes in the bowl.
        [week 1, Saturday, 1h left | $6.00 | fresh 0 | scraps 48 at toughness 8]

        There isn't enough fresh dough. Mix a batch first.
        """,
    )
  })
}

test "one scrap is held back" with scenarios {
  scenarios.run(main.main, autostart: false, () => {
    check(
      7,
      "buy rabbit\nmix\nroll 10\nbake\nblend\n",
      """
        rabbit: 8 squares, sells for $2.80. The cutter is yours.
            up          right       down        left
            ()  ##        ()####      ()        ()####
            ##  ##      ####        ######          ####
            ######        ######    ##  ##      ######
              ##                    ##  ##
        [week 1, Friday, 4h left | $11.00 | fresh 0 | scraps 0]

        You mix 48 squares of fresh dough.
        [week 1, Friday, 3h left | $6.00 | fresh 48 | scraps 0]

             a b c d                        This sheet is melting (toughness 0).
          1  . . .                          10 of 10 squares are uncut.
          2  . . . .                        Still wanted:
          3    . . .                          2 rabbits, melting
                                              4 stars, tender or better
                                              4 squares, chewy or better
        [week 1, Friday, 2h left | $6.00 | fresh 38 | scraps 0]

        Nothing was cut, so the whole sheet goes in the bowl.
        [week 1, Friday, 2h left | $6.00 | fresh 38 | scraps 10 at toughness 0]

        You hold back 1 scrap, so that Madame Odile will enjoy this sheet.
             a b c d e f g h i              This sheet is melting (toughness 2).
          1      . . .                      47 of 47 squares are uncut.
          2  . . . . . . .                  Still wanted:
          3  . . . . . . . .                  2 rabbits, melting
          4  . . . . . . . .                  4 stars, tender or better
          5  . . . . . . . . .                4 squares, chewy or better
          6    . . . . . . .
          7        . . . . .
        [week 1, Friday, 1h left | $6.00 | fresh 0 | scraps 1 at toughness 0]
        """,
    )
  })
}

test "the other cuts keep their letters after a lift" with scenarios {
  scenarios.run(main.main, autostart: false, () => {
    check(
      1,
      "mix\nroll\nfill\nlift a\nlift b\nundo\n",
      """
        You mix 48 squares of fresh dough.
        [week 1, Friday, 3h left | $15.00 | fresh 48 | scraps 0]

             a b c d e f g h                This sheet is melting (toughness 0).
          1      . . . .                    48 of 48 squares are uncut.
          2  . . . . . . . .                Still wanted:
          3  . . . . . . . .                  2 rabbits, melting
          4  . . . . . . . .                  4 stars, tender or better
          5  . . . . . . . .                  4 squares, chewy or better
          6    . . . . . . .
          7      . . . . .
        [week 1, Friday, 2h left | $15.00 | fresh 0 | scraps 0]

        Your apprentice squeezes in 10 squares, for $2.50.
             a b c d e f g h                This sheet is melting (toughness 0).
          1     AAAABBBB                    8 of 48 squares are uncut.
          2 CCCCAAAABBBBDDDD                Cut: 10 squares
          3 CCCCEEEEFFFFDDDD                Still wanted:
          4 GGGGEEEEFFFFHHHH                  2 rabbits, melting
          5 GGGGIIIIJJJJHHHH                  4 stars, tender or better
          6    .IIIIJJJJ . .
          7      . . . . .
        [week 1, Friday, 2h left | $12.50 | fresh 0 | scraps 0]

             a b c d e f g h                This sheet is melting (toughness 0).
          1      . .BBBB                    12 of 48 squares are uncut.
          2 CCCC . .BBBBDDDD                Cut: 9 squares
          3 CCCCEEEEFFFFDDDD                Still wanted:
          4 GGGGEEEEFFFFHHHH                  2 rabbits, melting
          5 GGGGIIIIJJJJHHHH                  4 stars, tender or better
          6    .IIIIJJJJ . .
          7      . . . . .
        [week 1, Friday, 2h left | $12.50 | fresh 0 | scraps 0]

             a b c d e f g h                This sheet is melting (toughness 0).
          1      . . . .                    16 of 48 squares are uncut.
          2 CCCC . . . .DDDD                Cut: 8 squares
          3 CCCCEEEEFFFFDDDD                Still wanted:
          4 GGGGEEEEFFFFHHHH                  2 rabbits, melting
          5 GGGGIIIIJJJJHHHH                  4 stars, tender or better
          6    .IIIIJJJJ . .
          7      . . . . .
        [week 1, Friday, 2h left | $12.50 | fresh 0 | scraps 0]

             a b c d e f g h                This sheet is melting (toughness 0).
          1      . . . .                    20 of 48 squares are uncut.
          2 CCCC . . . .DDDD                Cut: 7 squares
          3 CCCCEEEEFFFFDDDD                Still wanted:
          4 GGGGEEEEFFFFHHHH                  2 rabbits, melting
          5 GGGGIIII . .HHHH                  4 stars, tender or better
          6    .IIII . . . .
          7      . . . . .
        [week 1, Friday, 2h left | $12.50 | fresh 0 | scraps 0]
        """,
    )
  })
}

test "a letter that's gone can't be lifted, and goes to the next cut" with scenarios {
  scenarios.run(main.main, autostart: false, () => {
    check(
      1,
      "mix\nroll\nsquare c2\nsquare e2\nsquare a4\nlift b\nlift b\nsquare e4\nundo\nundo\nlift a\nlift\n",
      """
        You mix 48 squares of fresh dough.
        [week 1, Friday, 3h left | $15.00 | fresh 48 | scraps 0]

             a b c d e f g h                This sheet is melting (toughness 0).
          1      . . . .                    48 of 48 squares are uncut.
          2  . . . . . . . .                Still wanted:
          3  . . . . . . . .                  2 rabbits, melting
          4  . . . . . . . .                  4 stars, tender or better
          5  . . . . . . . .                  4 squares, chewy or better
          6    . . . . . . .
          7      . . . . .
        [week 1, Friday, 2h left | $15.00 | fresh 0 | scraps 0]

             a b c d e f g h                This sheet is melting (toughness 0).
          1      . . . .                    44 of 48 squares are uncut.
          2  . .AAAA . . . .                Cut: 1 square
          3  . .AAAA . . . .                Still wanted:
          4  . . . . . . . .                  2 rabbits, melting
          5  . . . . . . . .                  4 stars, tender or better
          6    . . . . . . .                  3 squares, chewy or better
          7      . . . . .
        [week 1, Friday, 2h left | $15.00 | fresh 0 | scraps 0]

             a b c d e f g h                This sheet is melting (toughness 0).
          1      . . . .                    40 of 48 squares are uncut.
          2  . .AAAABBBB . .                Cut: 2 squares
          3  . .AAAABBBB . .                Still wanted:
          4  . . . . . . . .                  2 rabbits, melting
          5  . . . . . . . .                  4 stars, tender or better
          6    . . . . . . .                  2 squares, chewy or better
          7      . . . . .
        [week 1, Friday, 2h left | $15.00 | fresh 0 | scraps 0]

             a b c d e f g h                This sheet is melting (toughness 0).
          1      . . . .                    36 of 48 squares are uncut.
          2  . .AAAABBBB . .                Cut: 3 squares
          3  . .AAAABBBB . .                Still wanted:
          4 CCCC . . . . . .                  2 rabbits, melting
          5 CCCC . . . . . .                  4 stars, tender or better
          6    . . . . . . .                  1 square, chewy or better
          7      . . . . .
        [week 1, Friday, 2h left | $15.00 | fresh 0 | scraps 0]

             a b c d e f g h                This sheet is melting (toughness 0).
          1      . . . .                    40 of 48 squares are uncut.
          2  . .AAAA . . . .                Cut: 2 squares
          3  . .AAAA . . . .                Still wanted:
          4 CCCC . . . . . .                  2 rabbits, melting
          5 CCCC . . . . . .                  4 stars, tender or better
          6    . . . . . . .                  2 squares, chewy or better
          7      . . . . .
        [week 1, Friday, 2h left | $15.00 | fresh 0 | scraps 0]

        There's no such cut to lift.

             a b c d e f g h                This sheet is melting (toughness 0).
          1      . . . .                    36 of 48 squares are uncut.
          2  . .AAAA . . . .                Cut: 3 squares
          3  . .AAAA . . . .                Still wanted:
          4 CCCC . .BBBB . .                  2 rabbits, melting
          5 CCCC . .BBBB . .                  4 stars, tender or better
          6    . . . . . . .                  1 square, chewy or better
          7      . . . . .
        [week 1, Friday, 2h left | $15.00 | fresh 0 | scraps 0]

             a b c d e f g h                This sheet is melting (toughness 0).
          1      . . . .                    40 of 48 squares are uncut.
          2  . .AAAA . . . .                Cut: 2 squares
          3  . .AAAA . . . .                Still wanted:
          4 CCCC . . . . . .                  2 rabbits, melting
          5 CCCC . . . . . .                  4 stars, tender or better
          6    . . . . . . .                  2 squares, chewy or better
          7      . . . . .
        [week 1, Friday, 2h left | $15.00 | fresh 0 | scraps 0]

             a b c d e f g h                This sheet is melting (toughness 0).
          1      . . . .                    44 of 48 squares are uncut.
          2  . .AAAA . . . .                Cut: 1 square
          3  . .AAAA . . . .                Still wanted:
          4  . . . . . . . .                  2 rabbits, melting
          5  . . . . . . . .                  4 stars, tender or better
          6    . . . . . . .                  3 squares, chewy or better
          7      . . . . .
        [week 1, Friday, 2h left | $15.00 | fresh 0 | scraps 0]

             a b c d e f g h                This sheet is melting (toughness 0).
          1      . . . .                    48 of 48 squares are uncut.
          2  . . . . . . . .                Still wanted:
          3  . . . . . . . .                  2 rabbits, melting
          4  . . . . . . . .                  4 stars, tender or better
          5  . . . . . . . .                  4 squares, chewy or better
          6    . . . . . . .
          7      . . . . .
        [week 1, Friday, 2h left | $15.00 | fresh 0 | scraps 0]

        There's no such cut to lift.
        """,
    )
  })
}

test "the apprentice's cuts take the free letters" with scenarios {
  scenarios.run(main.main, autostart: false, () => {
    check(
      1,
      "buy star\nmix\nroll\nfill square\nlift e\nlift B\nlift i\nlift f\nfill\nundo\nbake\nreroll\nfill\n",
      """
        star: 6 squares, sells for $1.70. The cutter is yours.
            up          right       down        left
              ()        ()##        ()  ##        ()##
            ######        ####      ######      ####
            ##  ##      ####          ##          ####
        [week 1, Friday, 4h left | $15.00 | fresh 0 | scraps 0]

        You mix 48 squares of fresh dough.
        [week 1, Friday, 3h left | $10.00 | fresh 48 | scraps 0]

             a b c d e f g h                This sheet is melting (toughness 0).
          1      . . . .                    48 of 48 squares are uncut.
          2  . . . . . . . .                Still wanted:
          3  . . . . . . . .                  2 rabbits, melting
          4  . . . . . . . .                  4 stars, tender or better
          5  . . . . . . . .                  4 squares, chewy or better
          6    . . . . . . .
          7      . . . . .
        [week 1, Friday, 2h left | $10.00 | fresh 0 | scraps 0]

        Your apprentice squeezes in 10 squares, for $2.50.
             a b c d e f g h                This sheet is melting (toughness 0).
          1     AAAABBBB                    8 of 48 squares are uncut.
          2 CCCCAAAABBBBDDDD                Cut: 10 squares
          3 CCCCEEEEFFFFDDDD                Still wanted:
          4 GGGGEEEEFFFFHHHH                  2 rabbits, melting
          5 GGGGIIIIJJJJHHHH                  4 stars, tender or better
          6    .IIIIJJJJ . .
          7      . . . . .
        [week 1, Friday, 2h left | $7.50 | fresh 0 | scraps 0]

             a b c d e f g h                This sheet is melting (toughness 0).
          1     AAAABBBB                    12 of 48 squares are uncut.
          2 CCCCAAAABBBBDDDD                Cut: 9 squares
          3 CCCC . .FFFFDDDD                Still wanted:
          4 GGGG . .FFFFHHHH                  2 rabbits, melting
          5 GGGGIIIIJJJJHHHH                  4 stars, tender or better
          6    .IIIIJJJJ . .
          7      . . . . .
        [week 1, Friday, 2h left | $7.50 | fresh 0 | scraps 0]

             a b c d e f g h                This sheet is melting (toughness 0).
          1     AAAA . .                    16 of 48 squares are uncut.
          2 CCCCAAAA . .DDDD                Cut: 8 squares
          3 CCCC . .FFFFDDDD                Still wanted:
          4 GGGG . .FFFFHHHH                  2 rabbits, melting
          5 GGGGIIIIJJJJHHHH                  4 stars, tender or better
          6    .IIIIJJJJ . .
          7      . . . . .
        [week 1, Friday, 2h left | $7.50 | fresh 0 | scraps 0]

             a b c d e f g h                This sheet is melting (toughness 0).
          1     AAAA . .                    20 of 48 squares are uncut.
          2 CCCCAAAA . .DDDD                Cut: 7 squares
          3 CCCC . .FFFFDDDD                Still wanted:
          4 GGGG . .FFFFHHHH                  2 rabbits, melting
          5 GGGG . .JJJJHHHH                  4 stars, tender or better
          6    . . .JJJJ . .
          7      . . . . .
        [week 1, Friday, 2h left | $7.50 | fresh 0 | scraps 0]

             a b c d e f g h                This sheet is melting (toughness 0).
          1     AAAA . .                    24 of 48 squares are uncut.
          2 CCCCAAAA . .DDDD                Cut: 6 squares
          3 CCCC . . . .DDDD                Still wanted:
          4 GGGG . . . .HHHH                  2 rabbits, melting
          5 GGGG . .JJJJHHHH                  4 stars, tender or better
          6    . . .JJJJ . .
          7      . . . . .
        [week 1, Friday, 2h left | $7.50 | fresh 0 | scraps 0]

        Your apprentice squeezes in 2 stars, for $0.50.
             a b c d e f g h                This sheet is melting (toughness 0).
          1     AAAA . .                    12 of 48 squares are uncut.
          2 CCCCAAAABB .DDDD                Cut: 6 squares, 2 stars
          3 CCCC .BBBBBBDDDD                Still wanted:
          4 GGGG .BB .BBHHHH                  2 rabbits, melting
          5 GGGGEEEEJJJJHHHH                  2 stars, tender or better
          6   EEEE .JJJJ . .
          7     EEEE . . .
        [week 1, Friday, 2h left | $7.00 | fresh 0 | scraps 0]

             a b c d e f g h                This sheet is melting (toughness 0).
          1     AAAA . .                    18 of 48 squares are uncut.
          2 CCCCAAAABB .DDDD                Cut: 6 squares, 1 star
          3 CCCC .BBBBBBDDDD                Still wanted:
          4 GGGG .BB .BBHHHH                  2 rabbits, melting
          5 GGGG . .JJJJHHHH                  3 stars, tender or better
          6    . . .JJJJ . .
          7      . . . . .
        [week 1, Friday, 2h left | $7.00 | fresh 0 | scraps 0]

        Out of the oven, melting (toughness 0): 6 squares, 1 star.
        You put 18 scraps in the bowl.
        [week 1, Friday, 2h left | $7.00 | fresh 0 | scraps 18 at toughness 0]

             a b c d e                      This sheet is chewy (toughness 10).
          1    . . .                        18 of 18 squares are uncut.
          2  . . . . .                      Still wanted:
          3  . . . . .                        2 rabbits, melting
          4  . . . . .                        3 stars, tender or better
        [week 1, Friday, 1h left | $7.00 | fresh 0 | scraps 0]

        Your apprentice squeezes in 1 square, 1 star, for $0.50.
             a b c d e                      This sheet is chewy (toughness 10).
          1   AA . .                        8 of 18 squares are uncut.
          2 AAAAAABBBB                      Cut: 1 square, 1 star
          3 AA .AABBBB                      Still wanted:
          4  . . . . .                        2 rabbits, melting
                                              3 stars, tender or better
        [week 1, Friday, 1h left | $6.50 | fresh 0 | scraps 0]
        """,
    )
  })
}

test "a loaded season shows the letters that it had" with scenarios {
  scenarios.run(main.main, autostart: false, () => {
    check(
      1,
      "mix\nroll\nfill\nlift a\nsave ann\nlift c\nsquare c1\nquit\n",
      """
        You mix 48 squares of fresh dough.
        [week 1, Friday, 3h left | $15.00 | fresh 48 | scraps 0]

             a b c d e f g h                This sheet is melting (toughness 0).
          1      . . . .                    48 of 48 squares are uncut.
          2  . . . . . . . .                Still wanted:
          3  . . . . . . . .                  2 rabbits, melting
          4  . . . . . . . .                  4 stars, tender or better
          5  . . . . . . . .                  4 squares, chewy or better
          6    . . . . . . .
          7      . . . . .
        [week 1, Friday, 2h left | $15.00 | fresh 0 | scraps 0]

        Your apprentice squeezes in 10 squares, for $2.50.
             a b c d e f g h                This sheet is melting (toughness 0).
          1     AAAABBBB                    8 of 48 squares are uncut.
          2 CCCCAAAABBBBDDDD                Cut: 10 squares
          3 CCCCEEEEFFFFDDDD                Still wanted:
          4 GGGGEEEEFFFFHHHH                  2 rabbits, melting
          5 GGGGIIIIJJJJHHHH                  4 stars, tender or better
          6    .IIIIJJJJ . .
          7      . . . . .
        [week 1, Friday, 2h left | $12.50 | fresh 0 | scraps 0]

             a b c d e f g h                This sheet is melting (toughness 0).
          1      . .BBBB                    12 of 48 squares are uncut.
          2 CCCC . .BBBBDDDD                Cut: 9 squares
          3 CCCCEEEEFFFFDDDD                Still wanted:
          4 GGGGEEEEFFFFHHHH                  2 rabbits, melting
          5 GGGGIIIIJJJJHHHH                  4 stars, tender or better
          6    .IIIIJJJJ . .
          7      . . . . .
        [week 1, Friday, 2h left | $12.50 | fresh 0 | scraps 0]

        Saved as ann (seed 1). Every move is kept from now on.
        [week 1, Friday, 2h left | $12.50 | fresh 0 | scraps 0]

             a b c d e f g h                This sheet is melting (toughness 0).
          1      . .BBBB                    16 of 48 squares are uncut.
          2  . . . .BBBBDDDD                Cut: 8 squares
          3  . .EEEEFFFFDDDD                Still wanted:
          4 GGGGEEEEFFFFHHHH                  2 rabbits, melting
          5 GGGGIIIIJJJJHHHH                  4 stars, tender or better
          6    .IIIIJJJJ . .
          7      . . . . .
        [week 1, Friday, 2h left | $12.50 | fresh 0 | scraps 0]

             a b c d e f g h                This sheet is melting (toughness 0).
          1     AAAABBBB                    12 of 48 squares are uncut.
          2  . .AAAABBBBDDDD                Cut: 9 squares
          3  . .EEEEFFFFDDDD                Still wanted:
          4 GGGGEEEEFFFFHHHH                  2 rabbits, melting
          5 GGGGIIIIJJJJHHHH                  4 stars, tender or better
          6    .IIIIJJJJ . .
          7      . . . . .
        [week 1, Friday, 2h left | $12.50 | fresh 0 | scraps 0]

        You hang up your apron with $12.50.
        """,
    )

    check(
      2,
      "load ann\nlift c\nundo\nlift d\nquit\n",
      """
        Welcome back to ann (seed 1).
             a b c d e f g h                This sheet is melting (toughness 0).
          1     AAAABBBB                    12 of 48 squares are uncut.
          2  . .AAAABBBBDDDD                Cut: 9 squares
          3  . .EEEEFFFFDDDD                Still wanted:
          4 GGGGEEEEFFFFHHHH                  2 rabbits, melting
          5 GGGGIIIIJJJJHHHH                  4 stars, tender or better
          6    .IIIIJJJJ . .
          7      . . . . .
        Of 48 squares mixed: 0 in cookies, 0 in the bowl, 0 in the trash, 48 still to use.
        Orders for week 1 of 6:
          Madame Odile     2 rabbits, melting           $3.92 each  needs a cutter
          Reverend Pike    4 stars, tender or better    $2.04 each  needs a cutter
          The school       4 squares, chewy or better   $0.60 each  4 ready
        Spare: 5 squares
        [week 1, Friday, 2h left | $12.50 | fresh 0 | scraps 0]

        There's no such cut to lift.

             a b c d e f g h                This sheet is melting (toughness 0).
          1      . .BBBB                    16 of 48 squares are uncut.
          2  . . . .BBBBDDDD                Cut: 8 squares
          3  . .EEEEFFFFDDDD                Still wanted:
          4 GGGGEEEEFFFFHHHH                  2 rabbits, melting
          5 GGGGIIIIJJJJHHHH                  4 stars, tender or better
          6    .IIIIJJJJ . .
          7      . . . . .
        [week 1, Friday, 2h left | $12.50 | fresh 0 | scraps 0]

             a b c d e f g h                This sheet is melting (toughness 0).
          1      . .BBBB                    20 of 48 squares are uncut.
          2  . . . .BBBB . .                Cut: 7 squares
          3  . .EEEEFFFF . .                Still wanted:
          4 GGGGEEEEFFFFHHHH                  2 rabbits, melting
          5 GGGGIIIIJJJJHHHH                  4 stars, tender or better
          6    .IIIIJJJJ . .
          7      . . . . .
        [week 1, Friday, 2h left | $12.50 | fresh 0 | scraps 0]

        You hang up your apron with $12.50.
        """,
    )
  })
}

test "a season from before cuts kept their letters loads with the same cuts" with scenarios {
  scenarios.run(main.main, autostart: false, () => {
    write_file(
      "seasons/old.stall",
      "Scraps and Sugar 1, seed 1\nmix\nroll\napprentice\nlift a\nlift b\ncheck c2ce1101\n",
    )
    check(
      3,
      "load old\nlift b\nlift e\nload old\nquit\n",
      """
        Welcome back to old (seed 1).
             a b c d e f g h                This sheet is melting (toughness 0).
          1      . .BBBB                    16 of 48 squares are uncut.
          2  . . . .BBBBDDDD                Cut: 8 squares
          3  . .EEEEFFFFDDDD                Still wanted:
          4 GGGGEEEEFFFFHHHH                  2 rabbits, melting
          5 GGGGIIIIJJJJHHHH                  4 stars, tender or better
          6    .IIIIJJJJ . .
          7      . . . . .
        Of 48 squares mixed: 0 in cookies, 0 in the bowl, 0 in the trash, 48 still to use.
        Orders for week 1 of 6:
          Madame Odile     2 rabbits, melting           $3.92 each  needs a cutter
          Reverend Pike    4 stars, tender or better    $2.04 each  needs a cutter
          The school       4 squares, chewy or better   $0.60 each  4 ready
        Spare: 4 squares
        [week 1, Friday, 2h left | $12.50 | fresh 0 | scraps 0]

             a b c d e f g h                This sheet is melting (toughness 0).
          1      . . . .                    20 of 48 squares are uncut.
          2  . . . . . .DDDD                Cut: 7 squares
          3  . .EEEEFFFFDDDD                Still wanted:
          4 GGGGEEEEFFFFHHHH                  2 rabbits, melting
          5 GGGGIIIIJJJJHHHH                  4 stars, tender or better
          6    .IIIIJJJJ . .
          7      . . . . .
        [week 1, Friday, 2h left | $12.50 | fresh 0 | scraps 0]

             a b c d e f g h                This sheet is melting (toughness 0).
          1      . . . .                    24 of 48 squares are uncut.
          2  . . . . . .DDDD                Cut: 6 squares
          3  . . . .FFFFDDDD                Still wanted:
          4 GGGG . .FFFFHHHH                  2 rabbits, melting
          5 GGGGIIIIJJJJHHHH                  4 stars, tender or better
          6    .IIIIJJJJ . .
          7      . . . . .
        [week 1, Friday, 2h left | $12.50 | fresh 0 | scraps 0]

        Welcome back to old (seed 1).
             a b c d e f g h                This sheet is melting (toughness 0).
          1      . . . .                    24 of 48 squares are uncut.
          2  . . . . . .DDDD                Cut: 6 squares
          3  . . . .FFFFDDDD                Still wanted:
          4 GGGG . .FFFFHHHH                  2 rabbits, melting
          5 GGGGIIIIJJJJHHHH                  4 stars, tender or better
          6    .IIIIJJJJ . .
          7      . . . . .
        Of 48 squares mixed: 0 in cookies, 0 in the bowl, 0 in the trash, 48 still to use.
        Orders for week 1 of 6:
          Madame Odile     2 rabbits, melting           $3.92 each  needs a cutter
          Reverend Pike    4 stars, tender or better    $2.04 each  needs a cutter
          The school       4 squares, chewy or better   $0.60 each  4 ready
        Spare: 2 squares
        [week 1, Friday, 2h left | $12.50 | fresh 0 | scraps 0]

        You hang up your apron with $12.50.
        """,
    )
  })
}
