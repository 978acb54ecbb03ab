// Whole sittings, word for word, through the real main on a simulated machine. Each file in
// test/transcripts is one case, on a disk of its own. Its lines are what the game prints after its
// opening, apart from these:
//
//     # a comment         at the top, says what the case shows
//     + seasons/a.stall   at the top, makes a file
//     | mix               adds a line to that file
//     $ scraps --seed 1   starts the game
//     > mix               is typed
//     = star-cutter       stands for test/answers/star-cutter.txt
//
// An answer of several lines that comes up more than once is kept in test/answers.
import server/scenarios { CommandResult, run_command, write_file }
import ./main

const transcripts: [(Str, Str)] = embed "../test/transcripts/"
const shared_answers: [(Str, Str)] = embed "../test/answers/"

fn named(files: [(Str, Str)], name: Str) -> Text {
  (_, text) = files.first_where(file => file.0 == name) else panic("there's no {name}")
  text
}

fn write_files(top: Str) {
  for file in top.split_text("\n+ ").list()[1..] {
    lines = file.trim_end().lines()
    write_file(lines[0], lines[1..].map(line => "{line.trim_prefix("| ")}\n").join(""))
  }
}

fn check_sitting(sitting: Str) {
  lines = sitting.lines()
  var input = "", output = named(shared_answers, "opening.txt") + "\n"
  for line in lines[1..] {
    match line.cut(' ') {
      (">", typed) => input.add("{typed else ""}\n")
      ("=", some(name)) => output.add(named(shared_answers, "{name}.txt"))
      else => output.add("{line}\n")
    }
  }

  expect run_command(lines[0], input: input) == CommandResult { stdout: "{output.trim_end()}\n\n" }
}

test "the game answers as each transcript says" with scenarios {
  name = each(transcripts.map(file => file.0))
  parts = named(transcripts, name).split_text("\n$ scraps ").map(part => copy part)
  expect parts.size > 1
  scenarios.run(main.main, autostart: false, () => {
    write_files(parts[0])
    for sitting in parts[1..] { check_sitting(sitting) }
  })
}

const opening = """
  SCRAPS AND SUGAR

  You have a cookie stall, a square cutter and $20.00. Awkward shapes sell best,
  but they leave the most scraps, and scraps get tougher each time they're rolled.
  You bake on Friday and Saturday morning, and then it's off to market.
  End the 6 weeks with $200.00 to win the Golden Rolling Pin.

  To begin, type these one at a time: buy star, mix, roll, star d2, fill, bake.
  Type help for the rest.
  Type save NAME to keep your season, and load NAME to come back to it.

  Orders for week 1 of 6:
    Madame Odile     2 rabbits, melting           $3.92 each  needs a cutter
    Reverend Pike    4 stars, tender or better    $2.04 each  needs a cutter
    The school       4 squares, chewy or better   $0.60 each  0 ready
  [week 1, Friday, 4h left | $20.00 | fresh 0 | scraps 0]
  """

fn check(seed: Int, input: Str, answers: Str) {
  expect run_command("--seed {seed}", input: input)
    == CommandResult { stdout: "{opening}\n\n{answers}\n\n" }
}

test "the other cuts keep their letters after a lift" with scenarios {
  scenarios.run(main.main, autostart: false, () => {
    check(
      1,
      "mix\nroll\nfill\nlift a\nlift b\nundo\n",
      """
        You mix 48 squares of fresh dough.
        [week 1, Friday, 3h left | $15.00 | fresh 48 | scraps 0]

             a b c d e f g h                This sheet is melting (toughness 0).
          1      . . . .                    48 of 48 squares are uncut.
          2  . . . . . . . .                Still wanted:
          3  . . . . . . . .                  2 rabbits, melting
          4  . . . . . . . .                  4 stars, tender or better
          5  . . . . . . . .                  4 squares, chewy or better
          6    . . . . . . .
          7      . . . . .
        [week 1, Friday, 2h left | $15.00 | fresh 0 | scraps 0]

        Your apprentice squeezes in 10 squares, for $2.50.
             a b c d e f g h                This sheet is melting (toughness 0).
          1     AAAABBBB                    8 of 48 squares are uncut.
          2 CCCCAAAABBBBDDDD                Cut: 10 squares
          3 CCCCEEEEFFFFDDDD                Still wanted:
          4 GGGGEEEEFFFFHHHH                  2 rabbits, melting
          5 GGGGIIIIJJJJHHHH                  4 stars, tender or better
          6    .IIIIJJJJ . .
          7      . . . . .
        [week 1, Friday, 2h left | $12.50 | fresh 0 | scraps 0]

             a b c d e f g h                This sheet is melting (toughness 0).
          1      . .BBBB                    12 of 48 squares are uncut.
          2 CCCC . .BBBBDDDD                Cut: 9 squares
          3 CCCCEEEEFFFFDDDD                Still wanted:
          4 GGGGEEEEFFFFHHHH                  2 rabbits, melting
          5 GGGGIIIIJJJJHHHH                  4 stars, tender or better
          6    .IIIIJJJJ . .
          7      . . . . .
        [week 1, Friday, 2h left | $12.50 | fresh 0 | scraps 0]

             a b c d e f g h                This sheet is melting (toughness 0).
          1      . . . .                    16 of 48 squares are uncut.
          2 CCCC . . . .DDDD                Cut: 8 squares
          3 CCCCEEEEFFFFDDDD                Still wanted:
          4 GGGGEEEEFFFFHHHH                  2 rabbits, melting
          5 GGGGIIIIJJJJHHHH                  4 stars, tender or better
          6    .IIIIJJJJ . .
          7      . . . . .
        [week 1, Friday, 2h left | $12.50 | fresh 0 | scraps 0]

             a b c d e f g h                This sheet is melting (toughness 0).
          1      . . . .                    20 of 48 squares are uncut.
          2 CCCC . . . .DDDD                Cut: 7 squares
          3 CCCCEEEEFFFFDDDD                Still wanted:
          4 GGGGEEEEFFFFHHHH                  2 rabbits, melting
          5 GGGGIIII . .HHHH                  4 stars, tender or better
          6    .IIII . . . .
          7      . . . . .
        [week 1, Friday, 2h left | $12.50 | fresh 0 | scraps 0]
        """,
    )
  })
}

test "a letter that's gone can't be lifted, and goes to the next cut" with scenarios {
  scenarios.run(main.main, autostart: false, () => {
    check(
      1,
      "mix\nroll\nsquare c2\nsquare e2\nsquare a4\nlift b\nlift b\nsquare e4\nundo\nundo\nlift a\nlift\n",
      """
        You mix 48 squares of fresh dough.
        [week 1, Friday, 3h left | $15.00 | fresh 48 | scraps 0]

             a b c d e f g h                This sheet is melting (toughness 0).
          1      . . . .                    48 of 48 squares are uncut.
          2  . . . . . . . .                Still wanted:
          3  . . . . . . . .                  2 rabbits, melting
          4  . . . . . . . .                  4 stars, tender or better
          5  . . . . . . . .                  4 squares, chewy or better
          6    . . . . . . .
          7      . . . . .
        [week 1, Friday, 2h left | $15.00 | fresh 0 | scraps 0]

             a b c d e f g h                This sheet is melting (toughness 0).
          1      . . . .                    44 of 48 squares are uncut.
          2  . .AAAA . . . .                Cut: 1 square
          3  . .AAAA . . . .                Still wanted:
          4  . . . . . . . .                  2 rabbits, melting
          5  . . . . . . . .                  4 stars, tender or better
          6    . . . . . . .                  3 squares, chewy or better
          7      . . . . .
        [week 1, Friday, 2h left | $15.00 | fresh 0 | scraps 0]

             a b c d e f g h                This sheet is melting (toughness 0).
          1      . . . .                    40 of 48 squares are uncut.
          2  . .AAAABBBB . .                Cut: 2 squares
          3  . .AAAABBBB . .                Still wanted:
          4  . . . . . . . .                  2 rabbits, melting
          5  . . . . . . . .                  4 stars, tender or better
          6    . . . . . . .                  2 squares, chewy or better
          7      . . . . .
        [week 1, Friday, 2h left | $15.00 | fresh 0 | scraps 0]

             a b c d e f g h                This sheet is melting (toughness 0).
          1      . . . .                    36 of 48 squares are uncut.
          2  . .AAAABBBB . .                Cut: 3 squares
          3  . .AAAABBBB . .                Still wanted:
          4 CCCC . . . . . .                  2 rabbits, melting
          5 CCCC . . . . . .                  4 stars, tender or better
          6    . . . . . . .                  1 square, chewy or better
          7      . . . . .
        [week 1, Friday, 2h left | $15.00 | fresh 0 | scraps 0]

             a b c d e f g h                This sheet is melting (toughness 0).
          1      . . . .                    40 of 48 squares are uncut.
          2  . .AAAA . . . .                Cut: 2 squares
          3  . .AAAA . . . .                Still wanted:
          4 CCCC . . . . . .                  2 rabbits, melting
          5 CCCC . . . . . .                  4 stars, tender or better
          6    . . . . . . .                  2 squares, chewy or better
          7      . . . . .
        [week 1, Friday, 2h left | $15.00 | fresh 0 | scraps 0]

        There's no such cut to lift.

             a b c d e f g h                This sheet is melting (toughness 0).
          1      . . . .                    36 of 48 squares are uncut.
          2  . .AAAA . . . .                Cut: 3 squares
          3  . .AAAA . . . .                Still wanted:
          4 CCCC . .BBBB . .                  2 rabbits, melting
          5 CCCC . .BBBB . .                  4 stars, tender or better
          6    . . . . . . .                  1 square, chewy or better
          7      . . . . .
        [week 1, Friday, 2h left | $15.00 | fresh 0 | scraps 0]

             a b c d e f g h                This sheet is melting (toughness 0).
          1      . . . .                    40 of 48 squares are uncut.
          2  . .AAAA . . . .                Cut: 2 squares
          3  . .AAAA . . . .                Still wanted:
          4 CCCC . . . . . .                  2 rabbits, melting
          5 CCCC . . . . . .                  4 stars, tender or better
          6    . . . . . . .                  2 squares, chewy or better
          7      . . . . .
        [week 1, Friday, 2h left | $15.00 | fresh 0 | scraps 0]

             a b c d e f g h                This sheet is melting (toughness 0).
          1      . . . .                    44 of 48 squares are uncut.
          2  . .AAAA . . . .                Cut: 1 square
          3  . .AAAA . . . .                Still wanted:
          4  . . . . . . . .                  2 rabbits, melting
          5  . . . . . . . .                  4 stars, tender or better
          6    . . . . . . .                  3 squares, chewy or better
          7      . . . . .
        [week 1, Friday, 2h left | $15.00 | fresh 0 | scraps 0]

             a b c d e f g h                This sheet is melting (toughness 0).
          1      . . . .                    48 of 48 squares are uncut.
          2  . . . . . . . .                Still wanted:
          3  . . . . . . . .                  2 rabbits, melting
          4  . . . . . . . .                  4 stars, tender or better
          5  . . . . . . . .                  4 squares, chewy or better
          6    . . . . . . .
          7      . . . . .
        [week 1, Friday, 2h left | $15.00 | fresh 0 | scraps 0]

        There's no such cut to lift.
        """,
    )
  })
}

test "the apprentice's cuts take the free letters" with scenarios {
  scenarios.run(main.main, autostart: false, () => {
    check(
      1,
      "buy star\nmix\nroll\nfill square\nlift e\nlift B\nlift i\nlift f\nfill\nundo\nbake\nreroll\nfill\n",
      """
        star: 6 squares, sells for $1.70. The cutter is yours.
            up          right       down        left
              ()        ()##        ()  ##        ()##
            ######        ####      ######      ####
            ##  ##      ####          ##          ####
        [week 1, Friday, 4h left | $15.00 | fresh 0 | scraps 0]

        You mix 48 squares of fresh dough.
        [week 1, Friday, 3h left | $10.00 | fresh 48 | scraps 0]

             a b c d e f g h                This sheet is melting (toughness 0).
          1      . . . .                    48 of 48 squares are uncut.
          2  . . . . . . . .                Still wanted:
          3  . . . . . . . .                  2 rabbits, melting
          4  . . . . . . . .                  4 stars, tender or better
          5  . . . . . . . .                  4 squares, chewy or better
          6    . . . . . . .
          7      . . . . .
        [week 1, Friday, 2h left | $10.00 | fresh 0 | scraps 0]

        Your apprentice squeezes in 10 squares, for $2.50.
             a b c d e f g h                This sheet is melting (toughness 0).
          1     AAAABBBB                    8 of 48 squares are uncut.
          2 CCCCAAAABBBBDDDD                Cut: 10 squares
          3 CCCCEEEEFFFFDDDD                Still wanted:
          4 GGGGEEEEFFFFHHHH                  2 rabbits, melting
          5 GGGGIIIIJJJJHHHH                  4 stars, tender or better
          6    .IIIIJJJJ . .
          7      . . . . .
        [week 1, Friday, 2h left | $7.50 | fresh 0 | scraps 0]

             a b c d e f g h                This sheet is melting (toughness 0).
          1     AAAABBBB                    12 of 48 squares are uncut.
          2 CCCCAAAABBBBDDDD                Cut: 9 squares
          3 CCCC . .FFFFDDDD                Still wanted:
          4 GGGG . .FFFFHHHH                  2 rabbits, melting
          5 GGGGIIIIJJJJHHHH                  4 stars, tender or better
          6    .IIIIJJJJ . .
          7      . . . . .
        [week 1, Friday, 2h left | $7.50 | fresh 0 | scraps 0]

             a b c d e f g h                This sheet is melting (toughness 0).
          1     AAAA . .                    16 of 48 squares are uncut.
          2 CCCCAAAA . .DDDD                Cut: 8 squares
          3 CCCC . .FFFFDDDD                Still wanted:
          4 GGGG . .FFFFHHHH                  2 rabbits, melting
          5 GGGGIIIIJJJJHHHH                  4 stars, tender or better
          6    .IIIIJJJJ . .
          7      . . . . .
        [week 1, Friday, 2h left | $7.50 | fresh 0 | scraps 0]

             a b c d e f g h                This sheet is melting (toughness 0).
          1     AAAA . .                    20 of 48 squares are uncut.
          2 CCCCAAAA . .DDDD                Cut: 7 squares
          3 CCCC . .FFFFDDDD                Still wanted:
          4 GGGG . .FFFFHHHH                  2 rabbits, melting
          5 GGGG . .JJJJHHHH                  4 stars, tender or better
          6    . . .JJJJ . .
          7      . . . . .
        [week 1, Friday, 2h left | $7.50 | fresh 0 | scraps 0]

             a b c d e f g h                This sheet is melting (toughness 0).
          1     AAAA . .                    24 of 48 squares are uncut.
          2 CCCCAAAA . .DDDD                Cut: 6 squares
          3 CCCC . . . .DDDD                Still wanted:
          4 GGGG . . . .HHHH                  2 rabbits, melting
          5 GGGG . .JJJJHHHH                  4 stars, tender or better
          6    . . .JJJJ . .
          7      . . . . .
        [week 1, Friday, 2h left | $7.50 | fresh 0 | scraps 0]

        Your apprentice squeezes in 2 stars, for $0.50.
             a b c d e f g h                This sheet is melting (toughness 0).
          1     AAAA . .                    12 of 48 squares are uncut.
          2 CCCCAAAABB .DDDD                Cut: 6 squares, 2 stars
          3 CCCC .BBBBBBDDDD                Still wanted:
          4 GGGG .BB .BBHHHH                  2 rabbits, melting
          5 GGGGEEEEJJJJHHHH                  2 stars, tender or better
          6   EEEE .JJJJ . .
          7     EEEE . . .
        [week 1, Friday, 2h left | $7.00 | fresh 0 | scraps 0]

             a b c d e f g h                This sheet is melting (toughness 0).
          1     AAAA . .                    18 of 48 squares are uncut.
          2 CCCCAAAABB .DDDD                Cut: 6 squares, 1 star
          3 CCCC .BBBBBBDDDD                Still wanted:
          4 GGGG .BB .BBHHHH                  2 rabbits, melting
          5 GGGG . .JJJJHHHH                  3 stars, tender or better
          6    . . .JJJJ . .
          7      . . . . .
        [week 1, Friday, 2h left | $7.00 | fresh 0 | scraps 0]

        Out of the oven, melting (toughness 0): 6 squares, 1 star.
        You put 18 scraps in the bowl.
        [week 1, Friday, 2h left | $7.00 | fresh 0 | scraps 18 at toughness 0]

             a b c d e                      This sheet is chewy (toughness 10).
          1    . . .                        18 of 18 squares are uncut.
          2  . . . . .                      Still wanted:
          3  . . . . .                        2 rabbits, melting
          4  . . . . .                        3 stars, tender or better
        [week 1, Friday, 1h left | $7.00 | fresh 0 | scraps 0]

        Your apprentice squeezes in 1 square, 1 star, for $0.50.
             a b c d e                      This sheet is chewy (toughness 10).
          1   AA . .                        8 of 18 squares are uncut.
          2 AAAAAABBBB                      Cut: 1 square, 1 star
          3 AA .AABBBB                      Still wanted:
          4  . . . . .                        2 rabbits, melting
                                              3 stars, tender or better
        [week 1, Friday, 1h left | $6.50 | fresh 0 | scraps 0]
        """,
    )
  })
}

test "a loaded season shows the letters that it had" with scenarios {
  scenarios.run(main.main, autostart: false, () => {
    check(
      1,
      "mix\nroll\nfill\nlift a\nsave ann\nlift c\nsquare c1\nquit\n",
      """
        You mix 48 squares of fresh dough.
        [week 1, Friday, 3h left | $15.00 | fresh 48 | scraps 0]

             a b c d e f g h                This sheet is melting (toughness 0).
          1      . . . .                    48 of 48 squares are uncut.
          2  . . . . . . . .                Still wanted:
          3  . . . . . . . .                  2 rabbits, melting
          4  . . . . . . . .                  4 stars, tender or better
          5  . . . . . . . .                  4 squares, chewy or better
          6    . . . . . . .
          7      . . . . .
        [week 1, Friday, 2h left | $15.00 | fresh 0 | scraps 0]

        Your apprentice squeezes in 10 squares, for $2.50.
             a b c d e f g h                This sheet is melting (toughness 0).
          1     AAAABBBB                    8 of 48 squares are uncut.
          2 CCCCAAAABBBBDDDD                Cut: 10 squares
          3 CCCCEEEEFFFFDDDD                Still wanted:
          4 GGGGEEEEFFFFHHHH                  2 rabbits, melting
          5 GGGGIIIIJJJJHHHH                  4 stars, tender or better
          6    .IIIIJJJJ . .
          7      . . . . .
        [week 1, Friday, 2h left | $12.50 | fresh 0 | scraps 0]

             a b c d e f g h                This sheet is melting (toughness 0).
          1      . .BBBB                    12 of 48 squares are uncut.
          2 CCCC . .BBBBDDDD                Cut: 9 squares
          3 CCCCEEEEFFFFDDDD                Still wanted:
          4 GGGGEEEEFFFFHHHH                  2 rabbits, melting
          5 GGGGIIIIJJJJHHHH                  4 stars, tender or better
          6    .IIIIJJJJ . .
          7      . . . . .
        [week 1, Friday, 2h left | $12.50 | fresh 0 | scraps 0]

        Saved as ann (seed 1). Every move is kept from now on.
        [week 1, Friday, 2h left | $12.50 | fresh 0 | scraps 0]

             a b c d e f g h                This sheet is melting (toughness 0).
          1      . .BBBB                    16 of 48 squares are uncut.
          2  . . . .BBBBDDDD                Cut: 8 squares
          3  . .EEEEFFFFDDDD                Still wanted:
          4 GGGGEEEEFFFFHHHH                  2 rabbits, melting
          5 GGGGIIIIJJJJHHHH                  4 stars, tender or better
          6    .IIIIJJJJ . .
          7      . . . . .
        [week 1, Friday, 2h left | $12.50 | fresh 0 | scraps 0]

             a b c d e f g h                This sheet is melting (toughness 0).
          1     AAAABBBB                    12 of 48 squares are uncut.
          2  . .AAAABBBBDDDD                Cut: 9 squares
          3  . .EEEEFFFFDDDD                Still wanted:
          4 GGGGEEEEFFFFHHHH                  2 rabbits, melting
          5 GGGGIIIIJJJJHHHH                  4 stars, tender or better
          6    .IIIIJJJJ . .
          7      . . . . .
        [week 1, Friday, 2h left | $12.50 | fresh 0 | scraps 0]

        You hang up your apron with $12.50.
        """,
    )

    check(
      2,
      "load ann\nlift c\nundo\nlift d\nquit\n",
      """
        Welcome back to ann (seed 1).
             a b c d e f g h                This sheet is melting (toughness 0).
          1     AAAABBBB                    12 of 48 squares are uncut.
          2  . .AAAABBBBDDDD                Cut: 9 squares
          3  . .EEEEFFFFDDDD                Still wanted:
          4 GGGGEEEEFFFFHHHH                  2 rabbits, melting
          5 GGGGIIIIJJJJHHHH                  4 stars, tender or better
          6    .IIIIJJJJ . .
          7      . . . . .
        Of 48 squares mixed: 0 in cookies, 0 in the bowl, 0 in the trash, 48 still to use.
        Orders for week 1 of 6:
          Madame Odile     2 rabbits, melting           $3.92 each  needs a cutter
          Reverend Pike    4 stars, tender or better    $2.04 each  needs a cutter
          The school       4 squares, chewy or better   $0.60 each  4 ready
        Spare: 5 squares
        [week 1, Friday, 2h left | $12.50 | fresh 0 | scraps 0]

        There's no such cut to lift.

             a b c d e f g h                This sheet is melting (toughness 0).
          1      . .BBBB                    16 of 48 squares are uncut.
          2  . . . .BBBBDDDD                Cut: 8 squares
          3  . .EEEEFFFFDDDD                Still wanted:
          4 GGGGEEEEFFFFHHHH                  2 rabbits, melting
          5 GGGGIIIIJJJJHHHH                  4 stars, tender or better
          6    .IIIIJJJJ . .
          7      . . . . .
        [week 1, Friday, 2h left | $12.50 | fresh 0 | scraps 0]

             a b c d e f g h                This sheet is melting (toughness 0).
          1      . .BBBB                    20 of 48 squares are uncut.
          2  . . . .BBBB . .                Cut: 7 squares
          3  . .EEEEFFFF . .                Still wanted:
          4 GGGGEEEEFFFFHHHH                  2 rabbits, melting
          5 GGGGIIIIJJJJHHHH                  4 stars, tender or better
          6    .IIIIJJJJ . .
          7      . . . . .
        [week 1, Friday, 2h left | $12.50 | fresh 0 | scraps 0]

        You hang up your apron with $12.50.
        """,
    )
  })
}

test "a season from before cuts kept their letters loads with the same cuts" with scenarios {
  scenarios.run(main.main, autostart: false, () => {
    write_file(
      "seasons/old.stall",
      "Scraps and Sugar 1, seed 1\nmix\nroll\napprentice\nlift a\nlift b\ncheck c2ce1101\n",
    )
    check(
      3,
      "load old\nlift b\nlift e\nload old\nquit\n",
      """
        Welcome back to old (seed 1).
             a b c d e f g h                This sheet is melting (toughness 0).
          1      . .BBBB                    16 of 48 squares are uncut.
          2  . . . .BBBBDDDD                Cut: 8 squares
          3  . .EEEEFFFFDDDD                Still wanted:
          4 GGGGEEEEFFFFHHHH                  2 rabbits, melting
          5 GGGGIIIIJJJJHHHH                  4 stars, tender or better
          6    .IIIIJJJJ . .
          7      . . . . .
        Of 48 squares mixed: 0 in cookies, 0 in the bowl, 0 in the trash, 48 still to use.
        Orders for week 1 of 6:
          Madame Odile     2 rabbits, melting           $3.92 each  needs a cutter
          Reverend Pike    4 stars, tender or better    $2.04 each  needs a cutter
          The school       4 squares, chewy or better   $0.60 each  4 ready
        Spare: 4 squares
        [week 1, Friday, 2h left | $12.50 | fresh 0 | scraps 0]

             a b c d e f g h                This sheet is melting (toughness 0).
          1      . . . .                    20 of 48 squares are uncut.
          2  . . . . . .DDDD                Cut: 7 squares
          3  . .EEEEFFFFDDDD                Still wanted:
          4 GGGGEEEEFFFFHHHH                  2 rabbits, melting
          5 GGGGIIIIJJJJHHHH                  4 stars, tender or better
          6    .IIIIJJJJ . .
          7      . . . . .
        [week 1, Friday, 2h left | $12.50 | fresh 0 | scraps 0]

             a b c d e f g h                This sheet is melting (toughness 0).
          1      . . . .                    24 of 48 squares are uncut.
          2  . . . . . .DDDD                Cut: 6 squares
          3  . . . .FFFFDDDD                Still wanted:
          4 GGGG . .FFFFHHHH                  2 rabbits, melting
          5 GGGGIIIIJJJJHHHH                  4 stars, tender or better
          6    .IIIIJJJJ . .
          7      . . . . .
        [week 1, Friday, 2h left | $12.50 | fresh 0 | scraps 0]

        Welcome back to old (seed 1).
             a b c d e f g h                This sheet is melting (toughness 0).
          1      . . . .                    24 of 48 squares are uncut.
          2  . . . . . .DDDD                Cut: 6 squares
          3  . . . .FFFFDDDD                Still wanted:
          4 GGGG . .FFFFHHHH                  2 rabbits, melting
          5 GGGGIIIIJJJJHHHH                  4 stars, tender or better
          6    .IIIIJJJJ . .
          7      . . . . .
        Of 48 squares mixed: 0 in cookies, 0 in the bowl, 0 in the trash, 48 still to use.
        Orders for week 1 of 6:
          Madame Odile     2 rabbits, melting           $3.92 each  needs a cutter
          Reverend Pike    4 stars, tender or better    $2.04 each  needs a cutter
          The school       4 squares, chewy or better   $0.60 each  4 ready
        Spare: 2 squares
        [week 1, Friday, 2h left | $12.50 | fresh 0 | scraps 0]

        You hang up your apron with $12.50.
        """,
    )
  })
}
