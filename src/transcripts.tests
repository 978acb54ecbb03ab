// Whole sittings, word for word, through the real main on a simulated machine.
import server/scenarios { CommandResult, run_command, write_file }
import ./main

const opening = """
  SCRAPS AND SUGAR

  You have a cookie stall, a square cutter and $20.00. Awkward shapes sell best,
  but they leave the most scraps, and scraps get tougher each time they're rolled.
  You bake on Friday and Saturday morning, and then it's off to market.
  End the 6 weeks with $200.00 to win the Golden Rolling Pin.

  To begin, type these one at a time: buy star, mix, roll, star d2, fill, bake.
  Type help for the rest.
  Type save NAME to keep your season, and load NAME to come back to it.

  Orders for week 1 of 6:
    Madame Odile     2 rabbits, melting           $3.92 each  needs a cutter
    Reverend Pike    4 stars, tender or better    $2.04 each  needs a cutter
    The school       4 squares, chewy or better   $0.60 each  0 ready
  [week 1, Friday, 4h left | $20.00 | fresh 0 | scraps 0]
  """

fn check(seed: Int, input: Str, answers: Str) {
  expect run_command("--seed {seed}", input: input)
    == CommandResult { stdout: "{opening}\n\n{answers}\n\n" }
}

test "a season is put away mid-sheet, taken up again and branched" with scenarios {
  scenarios.run(main.main, autostart: false, () => {
    check(
      1,
      "buy star\nmix\nroll\nstar d2\nsave Ann\nfill\nquit\n",
      """
        star: 6 squares, sells for $1.70. The cutter is yours.
            up          right       down        left
              ()        ()##        ()  ##        ()##
            ######        ####      ######      ####
            ##  ##      ####          ##          ####
        [week 1, Friday, 4h left | $15.00 | fresh 0 | scraps 0]

        You mix 48 squares of fresh dough.
        [week 1, Friday, 3h left | $10.00 | fresh 48 | scraps 0]

             a b c d e f g h                This sheet is melting (toughness 0).
          1      . . . .                    48 of 48 squares are uncut.
          2  . . . . . . . .                Still wanted:
          3  . . . . . . . .                  2 rabbits, melting
          4  . . . . . . . .                  4 stars, tender or better
          5  . . . . . . . .                  4 squares, chewy or better
          6    . . . . . . .
          7      . . . . .
        [week 1, Friday, 2h left | $10.00 | fresh 0 | scraps 0]

             a b c d e f g h                This sheet is melting (toughness 0).
          1      . . . .                    42 of 48 squares are uncut.
          2  . . .AA . . . .                Cut: 1 star
          3  . .AAAAAA . . .                Still wanted:
          4  . .AA .AA . . .                  2 rabbits, melting
          5  . . . . . . . .                  3 stars, tender or better
          6    . . . . . . .                  4 squares, chewy or better
          7      . . . . .
        [week 1, Friday, 2h left | $10.00 | fresh 0 | scraps 0]

        Saved as ann (seed 1). Every move is kept from now on.
        [week 1, Friday, 2h left | $10.00 | fresh 0 | scraps 0]

        Your apprentice squeezes in 2 squares, 3 stars, for $1.25.
             a b c d e f g h                This sheet is melting (toughness 0).
          1      . . . .                    16 of 48 squares are uncut.
          2 EEEE .AA .BBBB .                Cut: 2 squares, 4 stars
          3 EEEEAAAAAA .BBBB                Still wanted:
          4  .CCAACCAABBBB .                  2 rabbits, melting
          5  .CCCCCCDD .FFFF                  2 squares, chewy or better
          6    .CCDDDDDDFFFF
          7      .DD .DD .
        [week 1, Friday, 2h left | $8.75 | fresh 0 | scraps 0]

        You hang up your apron with $8.75.
        """,
    )

    check(
      2,
      "load ann\nsquare a2\nlift\nbake\nsleep\nreroll\n",
      """
        Welcome back to ann (seed 1).
             a b c d e f g h                This sheet is melting (toughness 0).
          1      . . . .                    16 of 48 squares are uncut.
          2 EEEE .AA .BBBB .                Cut: 2 squares, 4 stars
          3 EEEEAAAAAA .BBBB                Still wanted:
          4  .CCAACCAABBBB .                  2 rabbits, melting
          5  .CCCCCCDD .FFFF                  2 squares, chewy or better
          6    .CCDDDDDDFFFF
          7      .DD .DD .
        Of 48 squares mixed: 0 in cookies, 0 in the bowl, 0 in the trash, 48 still to use.
        Orders for week 1 of 6:
          Madame Odile     2 rabbits, melting           $3.92 each  needs a cutter
          Reverend Pike    4 stars, tender or better    $2.04 each  4 ready
          The school       4 squares, chewy or better   $0.60 each  2 ready
        [week 1, Friday, 2h left | $8.75 | fresh 0 | scraps 0]

        That would overlap another cookie at a2.

             a b c d e f g h                This sheet is melting (toughness 0).
          1      . . . .                    20 of 48 squares are uncut.
          2 EEEE .AA .BBBB .                Cut: 1 square, 4 stars
          3 EEEEAAAAAA .BBBB                Still wanted:
          4  .CCAACCAABBBB .                  2 rabbits, melting
          5  .CCCCCCDD . . .                  3 squares, chewy or better
          6    .CCDDDDDD . .
          7      .DD .DD .
        [week 1, Friday, 2h left | $8.75 | fresh 0 | scraps 0]

        Out of the oven, melting (toughness 0): 1 square, 4 stars.
        You put 20 scraps in the bowl.
        [week 1, Friday, 2h left | $8.75 | fresh 0 | scraps 20 at toughness 0]

        You wrap up the scraps and sleep. By morning they've dried out a little.
        [week 1, Saturday, 3h left | $8.75 | fresh 0 | scraps 20 at toughness 3]

             a b c d e                      This sheet is chewy (toughness 13).
          1      . .                        20 of 20 squares are uncut.
          2  . . . . .                      Still wanted:
          3  . . . . .                        2 rabbits, melting
          4  . . . . .                        3 squares, chewy or better
          5    . . .
        [week 1, Saturday, 2h left | $8.75 | fresh 0 | scraps 0]
        """,
    )

    check(
      3,
      "seasons\nload ANN\nsave plan-2\nbake\nmarket\nsave plan-2\nsave ann\nseasons\nload ann\nquit\n",
      """
        ann: week 1, Saturday, $8.75
        [week 1, Friday, 4h left | $20.00 | fresh 0 | scraps 0]

        Welcome back to ann (seed 1).
             a b c d e                      This sheet is chewy (toughness 13).
          1      . .                        20 of 20 squares are uncut.
          2  . . . . .                      Still wanted:
          3  . . . . .                        2 rabbits, melting
          4  . . . . .                        3 squares, chewy or better
          5    . . .
        Of 48 squares mixed: 28 in cookies, 0 in the bowl, 0 in the trash, 20 still to use.
        Orders for week 1 of 6:
          Madame Odile     2 rabbits, melting           $3.92 each  needs a cutter
          Reverend Pike    4 stars, tender or better    $2.04 each  4 ready
          The school       4 squares, chewy or better   $0.60 each  1 ready
        [week 1, Saturday, 2h left | $8.75 | fresh 0 | scraps 0]

        Saved as plan-2 (seed 1). Every move is kept from now on.
        [week 1, Saturday, 2h left | $8.75 | fresh 0 | scraps 0]

        Nothing was cut, so the whole sheet goes in the bowl.
        [week 1, Saturday, 2h left | $8.75 | fresh 0 | scraps 20 at toughness 13]

        MARKET DAY
          Madame Odile     0 of 2 rabbits   $0.00  let down, and cuts back to 1
              "And what am I to put on the other plates?"
          Reverend Pike    4 of 4 stars     $8.16  delighted, and orders 3 rabbits
              "I shall work these into Sunday's sermon."
          The school       1 of 4 squares   $0.60  let down, and cuts back to 2
              "Well, it's one way to teach subtraction."
        You take $8.76, and now have $17.51.
        You throw out 20 squares of leftover dough.
        Of 48 squares mixed: 28 in cookies, 0 in the bowl, 20 in the trash.

        Word gets around. You have a new regular: Old Tam.
        Orders for week 2 of 6:
          Madame Odile     1 rabbit, melting            $3.92 each  needs a cutter
          Reverend Pike    3 rabbits, tender or better  $3.36 each  needs a cutter
          The school       2 squares, chewy or better   $0.60 each  0 ready
          Old Tam          4 stars, however tough       $1.36 each  0 ready
        [week 2, Friday, 4h left | $17.51 | fresh 0 | scraps 0]

        Saved as plan-2 (seed 1). Every move is kept from now on.
        [week 2, Friday, 4h left | $17.51 | fresh 0 | scraps 0]

        There's already a season called ann.

        ann: week 1, Saturday, $8.75
        plan-2: week 2, Friday, $17.51
        [week 2, Friday, 4h left | $17.51 | fresh 0 | scraps 0]

        Welcome back to ann (seed 1).
             a b c d e                      This sheet is chewy (toughness 13).
          1      . .                        20 of 20 squares are uncut.
          2  . . . . .                      Still wanted:
          3  . . . . .                        2 rabbits, melting
          4  . . . . .                        3 squares, chewy or better
          5    . . .
        Of 48 squares mixed: 28 in cookies, 0 in the bowl, 0 in the trash, 20 still to use.
        Orders for week 1 of 6:
          Madame Odile     2 rabbits, melting           $3.92 each  needs a cutter
          Reverend Pike    4 stars, tender or better    $2.04 each  4 ready
          The school       4 squares, chewy or better   $0.60 each  1 ready
        [week 1, Saturday, 2h left | $8.75 | fresh 0 | scraps 0]

        You hang up your apron with $8.75.
        """,
    )
  })
}

test "bad names and missing seasons are refused" with scenarios {
  scenarios.run(main.main, autostart: false, () => {
    check(
      1,
      "seasons\nsave\nsave ../ann\nsave abcdefghijklmnopqrstu\nload ann.stall\nsave ann bob\nload ghost\nroll\nquit\n",
      """
        No saved seasons.
        [week 1, Friday, 4h left | $20.00 | fresh 0 | scraps 0]

        A name is 1 to 20 letters, digits or hyphens, as in: save ann

        A name is 1 to 20 letters, digits or hyphens, as in: save ann

        A name is 1 to 20 letters, digits or hyphens, as in: save ann

        A name is 1 to 20 letters, digits or hyphens, as in: save ann

        That's more words than the command takes. Type help to see how it goes.

        There's no season called ghost.

        There isn't enough fresh dough. Mix a batch first.

        You hang up your apron with $20.00.
        """,
    )
  })
}

test "a season that can't be saved takes two quits" with scenarios {
  scenarios.run(main.main, autostart: false, () => {
    write_file("seasons", "This is a file, so no folder can have its name.\n")
    check(
      1,
      "mix\nload ghost\nsave ann\nquit\nlook\nquit\nquit\nlook\n",
      """
        You mix 48 squares of fresh dough.
        [week 1, Friday, 3h left | $15.00 | fresh 48 | scraps 0]

        This season isn't saved. Type save NAME first.

        Couldn't save ann.

        This season isn't saved. Type save NAME, or quit again.

        The board is empty.
        Of 48 squares mixed: 0 in cookies, 0 in the bowl, 0 in the trash, 48 still to use.
        [week 1, Friday, 3h left | $15.00 | fresh 48 | scraps 0]

        This season isn't saved. Type save NAME, or quit again.

        You hang up your apron with $15.00.
        """,
    )
  })
}

test "unreadable files are listed and left alone" with scenarios {
  scenarios.run(main.main, autostart: false, () => {
    write_file("seasons/bad.stall", "hello\n")
    write_file("seasons/empty.stall", "")
    write_file("seasons/notes.txt", "not a season\n")
    check(
      1,
      "seasons\nload bad\nload empty\nsave bad\nsave 7\nseasons\nquit\n",
      """
        bad: can't be read
        empty: can't be read
        [week 1, Friday, 4h left | $20.00 | fresh 0 | scraps 0]

        The season called bad can't be read.

        The season called empty can't be read.

        There's already a season called bad.

        Saved as 7 (seed 1). Every move is kept from now on.
        [week 1, Friday, 4h left | $20.00 | fresh 0 | scraps 0]

        7: week 1, Friday, $20.00
        bad: can't be read
        empty: can't be read
        [week 1, Friday, 4h left | $20.00 | fresh 0 | scraps 0]

        You hang up your apron with $20.00.
        """,
    )
  })
}

test "a finished season is listed, and can't be loaded or replaced" with scenarios {
  scenarios.run(main.main, autostart: false, () => {
    check(
      1,
      "save idle\nsleep\nmarket\nsleep\nmarket\nsleep\nmarket\nsleep\nmarket\nsleep\nmarket\nsleep\nmarket\n",
      """
        Saved as idle (seed 1). Every move is kept from now on.
        [week 1, Friday, 4h left | $20.00 | fresh 0 | scraps 0]

        You sleep, and dream of rabbits.
        [week 1, Saturday, 3h left | $20.00 | fresh 0 | scraps 0]

        MARKET DAY
          Madame Odile     0 of 2 rabbits   $0.00  let down, and cuts back to 1
              "And what am I to put on the other plates?"
          Reverend Pike    0 of 4 stars     $0.00  let down, and cuts back to 2
              "Loaves and fishes it is, then."
          The school       0 of 4 squares   $0.00  let down, and cuts back to 2
              "Well, it's one way to teach subtraction."
        You take $0.00, and now have $20.00.
        Of 0 squares mixed: 0 in cookies, 0 in the bowl, 0 in the trash.

        Orders for week 2 of 6:
          Madame Odile     1 rabbit, melting            $3.92 each  needs a cutter
          Reverend Pike    2 stars, tender or better    $2.04 each  needs a cutter
          The school       2 squares, chewy or better   $0.60 each  0 ready
        [week 2, Friday, 4h left | $20.00 | fresh 0 | scraps 0]

        You sleep, and dream of rabbits.
        [week 2, Saturday, 3h left | $20.00 | fresh 0 | scraps 0]

        MARKET DAY
          Madame Odile     0 of 1 rabbit    $0.00  let down, and won't be back
              "And what am I to put on the other plates?"
          Reverend Pike    0 of 2 stars     $0.00  let down, and cuts back to 1
              "Loaves and fishes it is, then."
          The school       0 of 2 squares   $0.00  let down, and cuts back to 1
              "Well, it's one way to teach subtraction."
        You take $0.00, and now have $20.00.
        Of 0 squares mixed: 0 in cookies, 0 in the bowl, 0 in the trash.

        Word gets around. You have a new regular: Wren and Robin.
        Orders for week 3 of 6:
          Reverend Pike    1 star, tender or better     $2.04 each  needs a cutter
          The school       1 square, chewy or better    $0.60 each  0 ready
          Wren and Robin   2 stars, chewy or better     $1.70 each  needs a cutter
        [week 3, Friday, 4h left | $20.00 | fresh 0 | scraps 0]

        You sleep, and dream of rabbits.
        [week 3, Saturday, 3h left | $20.00 | fresh 0 | scraps 0]

        MARKET DAY
          Reverend Pike    0 of 1 star      $0.00  let down, and won't be back
              "Loaves and fishes it is, then."
          The school       0 of 1 square    $0.00  let down, and won't be back
              "Well, it's one way to teach subtraction."
          Wren and Robin   0 of 2 stars     $0.00  let down, and cuts back to 1
              "But we saved up!"
        You take $0.00, and now have $20.00.
        Of 0 squares mixed: 0 in cookies, 0 in the bowl, 0 in the trash.

        Word gets around. You have a new regular: Nurse Adeyemi.
        Orders for week 4 of 6:
          Nurse Adeyemi    2 squares, tender or better  $0.72 each  0 ready
          Wren and Robin   1 star, chewy or better      $1.70 each  needs a cutter
        [week 4, Friday, 4h left | $20.00 | fresh 0 | scraps 0]

        You sleep, and dream of rabbits.
        [week 4, Saturday, 3h left | $20.00 | fresh 0 | scraps 0]

        MARKET DAY
          Nurse Adeyemi    0 of 2 squares   $0.00  let down, and cuts back to 1
              "Somebody on my ward is going without."
          Wren and Robin   0 of 1 star      $0.00  let down, and won't be back
              "But we saved up!"
        You take $0.00, and now have $20.00.
        Of 0 squares mixed: 0 in cookies, 0 in the bowl, 0 in the trash.

        Word gets around. You have a new regular: The Grand Hotel.
        Orders for week 5 of 6:
          The Grand Hotel  4 moons, melting             $1.54 each  needs a cutter
          Nurse Adeyemi    1 square, tender or better   $0.72 each  0 ready
        [week 5, Friday, 4h left | $20.00 | fresh 0 | scraps 0]

        You sleep, and dream of rabbits.
        [week 5, Saturday, 3h left | $20.00 | fresh 0 | scraps 0]

        MARKET DAY
          The Grand Hotel  0 of 4 moons     $0.00  let down, and cuts back to 2
              "We shall have to tell the guests it's a diet."
          Nurse Adeyemi    0 of 1 square    $0.00  let down, and won't be back
              "Somebody on my ward is going without."
        You take $0.00, and now have $20.00.
        Of 0 squares mixed: 0 in cookies, 0 in the bowl, 0 in the trash.

        Word gets around. You have a new regular: Old Tam.
        Orders for week 6 of 6:
          The Grand Hotel  2 moons, melting             $1.54 each  needs a cutter
          Old Tam          2 rabbits, however tough     $2.24 each  needs a cutter
        [week 6, Friday, 4h left | $20.00 | fresh 0 | scraps 0]

        You sleep, and dream of rabbits.
        [week 6, Saturday, 3h left | $20.00 | fresh 0 | scraps 0]

        MARKET DAY
          The Grand Hotel  0 of 2 moons     $0.00  let down
              "We shall have to tell the guests it's a diet."
          Old Tam          0 of 2 rabbits   $0.00  let down
              "Tea's too wet without one."
        You take $0.00, and now have $20.00.
        Of 0 squares mixed: 0 in cookies, 0 in the bowl, 0 in the trash.

        THE SEASON IS OVER
        You finish with $20.00.
        Another $80.00 would have won the Bronze Spoon.
        To play this season again, use --seed 1.
        """,
    )

    check(
      2,
      "seasons\nload idle\nsave idle\nquit\n",
      """
        idle: finished with $20.00
        [week 1, Friday, 4h left | $20.00 | fresh 0 | scraps 0]

        That season finished with $20.00.

        There's already a season called idle.

        You hang up your apron with $20.00.
        """,
    )
  })
}

test "a plain blend holds scraps back for Madame Odile" with scenarios {
  scenarios.run(main.main, autostart: false, () => {
    check(
      1,
      "buy rabbit\nmix\nroll\nsquare c2\nsquare e2\nsquare a2\nsquare g2\n"
        + "square a4\nsquare c4\nsquare e4\nsquare g4\nbake\nmix\nblend\nrabbit c1\n",
      """
        rabbit: 8 squares, sells for $2.80. The cutter is yours.
            up          right       down        left
            ()  ##        ()####      ()        ()####
            ##  ##      ####        ######          ####
            ######        ######    ##  ##      ######
              ##                    ##  ##
        [week 1, Friday, 4h left | $11.00 | fresh 0 | scraps 0]

        You mix 48 squares of fresh dough.
        [week 1, Friday, 3h left | $6.00 | fresh 48 | scraps 0]

             a b c d e f g h                This sheet is melting (toughness 0).
          1      . . . .                    48 of 48 squares are uncut.
          2  . . . . . . . .                Still wanted:
          3  . . . . . . . .                  2 rabbits, melting
          4  . . . . . . . .                  4 stars, tender or better
          5  . . . . . . . .                  4 squares, chewy or better
          6    . . . . . . .
          7      . . . . .
        [week 1, Friday, 2h left | $6.00 | fresh 0 | scraps 0]

             a b c d e f g h                This sheet is melting (toughness 0).
          1      . . . .                    44 of 48 squares are uncut.
          2  . .AAAA . . . .                Cut: 1 square
          3  . .AAAA . . . .                Still wanted:
          4  . . . . . . . .                  2 rabbits, melting
          5  . . . . . . . .                  4 stars, tender or better
          6    . . . . . . .                  3 squares, chewy or better
          7      . . . . .
        [week 1, Friday, 2h left | $6.00 | fresh 0 | scraps 0]

             a b c d e f g h                This sheet is melting (toughness 0).
          1      . . . .                    40 of 48 squares are uncut.
          2  . .AAAABBBB . .                Cut: 2 squares
          3  . .AAAABBBB . .                Still wanted:
          4  . . . . . . . .                  2 rabbits, melting
          5  . . . . . . . .                  4 stars, tender or better
          6    . . . . . . .                  2 squares, chewy or better
          7      . . . . .
        [week 1, Friday, 2h left | $6.00 | fresh 0 | scraps 0]

             a b c d e f g h                This sheet is melting (toughness 0).
          1      . . . .                    36 of 48 squares are uncut.
          2 CCCCAAAABBBB . .                Cut: 3 squares
          3 CCCCAAAABBBB . .                Still wanted:
          4  . . . . . . . .                  2 rabbits, melting
          5  . . . . . . . .                  4 stars, tender or better
          6    . . . . . . .                  1 square, chewy or better
          7      . . . . .
        [week 1, Friday, 2h left | $6.00 | fresh 0 | scraps 0]

             a b c d e f g h                This sheet is melting (toughness 0).
          1      . . . .                    32 of 48 squares are uncut.
          2 CCCCAAAABBBBDDDD                Cut: 4 squares
          3 CCCCAAAABBBBDDDD                Still wanted:
          4  . . . . . . . .                  2 rabbits, melting
          5  . . . . . . . .                  4 stars, tender or better
          6    . . . . . . .
          7      . . . . .
        [week 1, Friday, 2h left | $6.00 | fresh 0 | scraps 0]

             a b c d e f g h                This sheet is melting (toughness 0).
          1      . . . .                    28 of 48 squares are uncut.
          2 CCCCAAAABBBBDDDD                Cut: 5 squares
          3 CCCCAAAABBBBDDDD                Still wanted:
          4 EEEE . . . . . .                  2 rabbits, melting
          5 EEEE . . . . . .                  4 stars, tender or better
          6    . . . . . . .
          7      . . . . .
        [week 1, Friday, 2h left | $6.00 | fresh 0 | scraps 0]

             a b c d e f g h                This sheet is melting (toughness 0).
          1      . . . .                    24 of 48 squares are uncut.
          2 CCCCAAAABBBBDDDD                Cut: 6 squares
          3 CCCCAAAABBBBDDDD                Still wanted:
          4 EEEEFFFF . . . .                  2 rabbits, melting
          5 EEEEFFFF . . . .                  4 stars, tender or better
          6    . . . . . . .
          7      . . . . .
        [week 1, Friday, 2h left | $6.00 | fresh 0 | scraps 0]

             a b c d e f g h                This sheet is melting (toughness 0).
          1      . . . .                    20 of 48 squares are uncut.
          2 CCCCAAAABBBBDDDD                Cut: 7 squares
          3 CCCCAAAABBBBDDDD                Still wanted:
          4 EEEEFFFFGGGG . .                  2 rabbits, melting
          5 EEEEFFFFGGGG . .                  4 stars, tender or better
          6    . . . . . . .
          7      . . . . .
        [week 1, Friday, 2h left | $6.00 | fresh 0 | scraps 0]

             a b c d e f g h                This sheet is melting (toughness 0).
          1      . . . .                    16 of 48 squares are uncut.
          2 CCCCAAAABBBBDDDD                Cut: 8 squares
          3 CCCCAAAABBBBDDDD                Still wanted:
          4 EEEEFFFFGGGGHHHH                  2 rabbits, melting
          5 EEEEFFFFGGGGHHHH                  4 stars, tender or better
          6    . . . . . . .
          7      . . . . .
        [week 1, Friday, 2h left | $6.00 | fresh 0 | scraps 0]

        Out of the oven, melting (toughness 0): 8 squares.
        You put 16 scraps in the bowl.
        [week 1, Friday, 2h left | $6.00 | fresh 0 | scraps 16 at toughness 0]

        You mix 48 squares of fresh dough.
        [week 1, Friday, 1h left | $1.00 | fresh 48 | scraps 16 at toughness 0]

        You hold back 4 scraps, so that Madame Odile will enjoy this sheet.
             a b c d e f g h i              This sheet is melting (toughness 2).
          1      . . . .                    60 of 60 squares are uncut.
          2    . . . . . . .                Still wanted:
          3  . . . . . . . .                  2 rabbits, melting
          4  . . . . . . . . .                4 stars, tender or better
          5  . . . . . . . . .
          6  . . . . . . . . .
          7    . . . . . . . .
          8      . . . . . .
        [week 1, Friday, 0h left | $1.00 | fresh 0 | scraps 4 at toughness 0]

             a b c d e f g h i              This sheet is melting (toughness 2).
          1     AA .AA .                    52 of 60 squares are uncut.
          2    .AA .AA . . .                Cut: 1 rabbit
          3  . .AAAAAA . . .                Still wanted:
          4  . . .AA . . . . .                1 rabbit, melting
          5  . . . . . . . . .                4 stars, tender or better
          6  . . . . . . . . .
          7    . . . . . . . .
          8      . . . . . .
        [week 1, Friday, 0h left | $1.00 | fresh 0 | scraps 4 at toughness 0]
        """,
    )
  })
}

test "a plain blend passes over a regular whose cutter isn't owned" with scenarios {
  scenarios.run(main.main, autostart: false, () => {
    check(
      2,
      "buy star\nmix\nroll 16\nbake\nmix\nblend\n",
      """
        star: 6 squares, sells for $1.70. The cutter is yours.
            up          right       down        left
              ()        ()##        ()  ##        ()##
            ######        ####      ######      ####
            ##  ##      ####          ##          ####
        [week 1, Friday, 4h left | $15.00 | fresh 0 | scraps 0]

        You mix 48 squares of fresh dough.
        [week 1, Friday, 3h left | $10.00 | fresh 48 | scraps 0]

             a b c d e                      This sheet is melting (toughness 0).
          1    . . .                        16 of 16 squares are uncut.
          2  . . . . .                      Still wanted:
          3  . . . . .                        2 rabbits, melting
          4    . . .                          4 stars, tender or better
                                              4 squares, chewy or better
        [week 1, Friday, 2h left | $10.00 | fresh 32 | scraps 0]

        Nothing was cut, so the whole sheet goes in the bowl.
        [week 1, Friday, 2h left | $10.00 | fresh 32 | scraps 16 at toughness 0]

        You mix 48 squares of fresh dough.
        [week 1, Friday, 1h left | $5.00 | fresh 80 | scraps 16 at toughness 0]

             a b c d e f g h i j            This sheet is tender (toughness 3).
          1            .                    64 of 64 squares are uncut.
          2      . . . . . .                Still wanted:
          3    . . . . . . . .                2 rabbits, melting
          4  . . . . . . . . . .              4 stars, tender or better
          5  . . . . . . . . . .              4 squares, chewy or better
          6  . . . . . . . . .
          7  . . . . . . . . .
          8  . . . . . . . .
          9      . . .
        [week 1, Friday, 0h left | $5.00 | fresh 32 | scraps 0]
        """,
    )
  })
}

test "a plain blend passes over a regular whose order is covered" with scenarios {
  scenarios.run(main.main, autostart: false, () => {
    check(
      1,
      "buy star\nbuy rabbit\nmix\nroll\nstar d2\nfill\nbake\nmix\nblend\n",
      """
        star: 6 squares, sells for $1.70. The cutter is yours.
            up          right       down        left
              ()        ()##        ()  ##        ()##
            ######        ####      ######      ####
            ##  ##      ####          ##          ####
        [week 1, Friday, 4h left | $15.00 | fresh 0 | scraps 0]

        rabbit: 8 squares, sells for $2.80. The cutter is yours.
            up          right       down        left
            ()  ##        ()####      ()        ()####
            ##  ##      ####        ######          ####
            ######        ######    ##  ##      ######
              ##                    ##  ##
        [week 1, Friday, 4h left | $6.00 | fresh 0 | scraps 0]

        You mix 48 squares of fresh dough.
        [week 1, Friday, 3h left | $1.00 | fresh 48 | scraps 0]

             a b c d e f g h                This sheet is melting (toughness 0).
          1      . . . .                    48 of 48 squares are uncut.
          2  . . . . . . . .                Still wanted:
          3  . . . . . . . .                  2 rabbits, melting
          4  . . . . . . . .                  4 stars, tender or better
          5  . . . . . . . .                  4 squares, chewy or better
          6    . . . . . . .
          7      . . . . .
        [week 1, Friday, 2h left | $1.00 | fresh 0 | scraps 0]

             a b c d e f g h                This sheet is melting (toughness 0).
          1      . . . .                    42 of 48 squares are uncut.
          2  . . .AA . . . .                Cut: 1 star
          3  . .AAAAAA . . .                Still wanted:
          4  . .AA .AA . . .                  2 rabbits, melting
          5  . . . . . . . .                  3 stars, tender or better
          6    . . . . . . .                  4 squares, chewy or better
          7      . . . . .
        [week 1, Friday, 2h left | $1.00 | fresh 0 | scraps 0]

        Your apprentice squeezes in 1 square, 1 star, 2 rabbits, for $1.00.
             a b c d e f g h                This sheet is melting (toughness 0).
          1      . . . .                    16 of 48 squares are uncut.
          2 EEEE .AA .BB .BB                Cut: 1 square, 2 stars, 2 rabbits
          3 EEEEAAAAAABB .BB                Still wanted:
          4  .CCAACCAABBBBBB                  2 stars, tender or better
          5  .CC .CCDDDDBB .                  3 squares, chewy or better
          6   CCCCCC .DDDD .
          7     CC .DDDD .
        [week 1, Friday, 2h left | $0.00 | fresh 0 | scraps 0]

        Out of the oven, melting (toughness 0): 1 square, 2 stars, 2 rabbits.
        You put 16 scraps in the bowl.
        [week 1, Friday, 2h left | $0.00 | fresh 0 | scraps 16 at toughness 0]

        You mix 48 squares of fresh dough. The miller puts it on your tab.
        [week 1, Friday, 1h left | -$5.00 | fresh 48 | scraps 16 at toughness 0]

             a b c d e f g h i              This sheet is tender (toughness 3).
          1    . . . . .                    64 of 64 squares are uncut.
          2  . . . . . . . .                Still wanted:
          3  . . . . . . . . .                2 stars, tender or better
          4  . . . . . . . . .                3 squares, chewy or better
          5  . . . . . . . . .
          6  . . . . . . . . .
          7    . . . . . . . .
          8      . . . . . .
          9            .
        [week 1, Friday, 0h left | -$5.00 | fresh 0 | scraps 0]
        """,
    )
  })
}

test "scraps that are held back make room for fresh dough, and stay as they were" with scenarios {
  scenarios.run(main.main, autostart: false, () => {
    check(
      3,
      "buy rabbit\nmix\nroll\nbake\nmix\nmix\nsleep\nblend\nlook\n",
      """
        rabbit: 8 squares, sells for $2.80. The cutter is yours.
            up          right       down        left
            ()  ##        ()####      ()        ()####
            ##  ##      ####        ######          ####
            ######        ######    ##  ##      ######
              ##                    ##  ##
        [week 1, Friday, 4h left | $11.00 | fresh 0 | scraps 0]

        You mix 48 squares of fresh dough.
        [week 1, Friday, 3h left | $6.00 | fresh 48 | scraps 0]

             a b c d e f g h i              This sheet is melting (toughness 0).
          1        . . . . .                48 of 48 squares are uncut.
          2      . . . . . . .              Still wanted:
          3    . . . . . . . .                2 rabbits, melting
          4  . . . . . . . . .                4 stars, tender or better
          5  . . . . . . . .                  4 squares, chewy or better
          6    . . . . . .
          7    . . . . .
        [week 1, Friday, 2h left | $6.00 | fresh 0 | scraps 0]

        Nothing was cut, so the whole sheet goes in the bowl.
        [week 1, Friday, 2h left | $6.00 | fresh 0 | scraps 48 at toughness 0]

        You mix 48 squares of fresh dough.
        [week 1, Friday, 1h left | $1.00 | fresh 48 | scraps 48 at toughness 0]

        You mix 48 squares of fresh dough. The miller puts it on your tab.
        [week 1, Friday, 0h left | -$4.00 | fresh 96 | scraps 48 at toughness 0]

        You wrap up the scraps and sleep. By morning they've dried out a little.
        [week 1, Saturday, 3h left | -$4.00 | fresh 96 | scraps 48 at toughness 3]

        You hold back 7 scraps, so that Madame Odile will enjoy this sheet.
             a b c d e f g h i j k          This sheet is melting (toughness 2).
          1        . . .                    64 of 64 squares are uncut.
          2    . . . . . . .                Still wanted:
          3  . . . . . . . . . .              2 rabbits, melting
          4  . . . . . . . . . . .            4 stars, tender or better
          5    . . . . . . . . . .            4 squares, chewy or better
          6    . . . . . . . . . .
          7      . . . . . . . .
          8          . . . . .
        [week 1, Saturday, 2h left | -$4.00 | fresh 41 | scraps 39 at toughness 3]

             a b c d e f g h i j k          This sheet is melting (toughness 2).
          1        . . .                    64 of 64 squares are uncut.
          2    . . . . . . .                Still wanted:
          3  . . . . . . . . . .              2 rabbits, melting
          4  . . . . . . . . . . .            4 stars, tender or better
          5    . . . . . . . . . .            4 squares, chewy or better
          6    . . . . . . . . . .
          7      . . . . . . . .
          8          . . . . .
        Of 144 squares mixed: 0 in cookies, 39 in the bowl, 0 in the trash, 105 still to use.
        [week 1, Saturday, 2h left | -$4.00 | fresh 41 | scraps 39 at toughness 3]
        """,
    )
  })
}

test "scraps are held back down to a sheet of 32 squares" with scenarios {
  scenarios.run(main.main, autostart: false, () => {
    check(
      4,
      "buy rabbit\nmix\nroll 22\nbake\nblend\nbake\nblend\n",
      """
        rabbit: 8 squares, sells for $2.80. The cutter is yours.
            up          right       down        left
            ()  ##        ()####      ()        ()####
            ##  ##      ####        ######          ####
            ######        ######    ##  ##      ######
              ##                    ##  ##
        [week 1, Friday, 4h left | $11.00 | fresh 0 | scraps 0]

        You mix 48 squares of fresh dough.
        [week 1, Friday, 3h left | $6.00 | fresh 48 | scraps 0]

             a b c d e f                    This sheet is melting (toughness 0).
          1    . . . .                      22 of 22 squares are uncut.
          2    . . . . .                    Still wanted:
          3  . . . . . .                      2 rabbits, melting
          4    . . . . .                      4 stars, tender or better
          5      . .                          4 squares, chewy or better
        [week 1, Friday, 2h left | $6.00 | fresh 26 | scraps 0]

        Nothing was cut, so the whole sheet goes in the bowl.
        [week 1, Friday, 2h left | $6.00 | fresh 26 | scraps 22 at toughness 0]

        You hold back 16 scraps, so that Madame Odile will enjoy this sheet.
             a b c d e f g                  This sheet is melting (toughness 2).
          1      . . . .                    32 of 32 squares are uncut.
          2  . . . . . . .                  Still wanted:
          3  . . . . . . .                    2 rabbits, melting
          4  . . . . . . .                    4 stars, tender or better
          5  . . . . . .                      4 squares, chewy or better
          6      .
        [week 1, Friday, 1h left | $6.00 | fresh 0 | scraps 16 at toughness 0]

        Nothing was cut, so the whole sheet goes in the bowl.
        [week 1, Friday, 1h left | $6.00 | fresh 0 | scraps 48 at toughness 2]

        There isn't enough fresh dough. Mix a batch first.
        """,
    )
  })
}

test "a plain blend moves on to the next regular who can be pleased" with scenarios {
  scenarios.run(main.main, autostart: false, () => {
    check(
      5,
      "buy star\nbuy rabbit\nmix\nroll 23\nbake\nreroll\nbake\nblend\n",
      """
        star: 6 squares, sells for $1.70. The cutter is yours.
            up          right       down        left
              ()        ()##        ()  ##        ()##
            ######        ####      ######      ####
            ##  ##      ####          ##          ####
        [week 1, Friday, 4h left | $15.00 | fresh 0 | scraps 0]

        rabbit: 8 squares, sells for $2.80. The cutter is yours.
            up          right       down        left
            ()  ##        ()####      ()        ()####
            ##  ##      ####        ######          ####
            ######        ######    ##  ##      ######
              ##                    ##  ##
        [week 1, Friday, 4h left | $6.00 | fresh 0 | scraps 0]

        You mix 48 squares of fresh dough.
        [week 1, Friday, 3h left | $1.00 | fresh 48 | scraps 0]

             a b c d e f                    This sheet is melting (toughness 0).
          1      . .                        23 of 23 squares are uncut.
          2  . . . . . .                    Still wanted:
          3  . . . . . .                      2 rabbits, melting
          4    . . . . .                      4 stars, tender or better
          5      . . . .                      4 squares, chewy or better
        [week 1, Friday, 2h left | $1.00 | fresh 25 | scraps 0]

        Nothing was cut, so the whole sheet goes in the bowl.
        [week 1, Friday, 2h left | $1.00 | fresh 25 | scraps 23 at toughness 0]

             a b c d e f g                  This sheet is chewy (toughness 10).
          1    . . . . .                    23 of 23 squares are uncut.
          2  . . . . . . .                  Still wanted:
          3    . . . . . .                    2 rabbits, melting
          4    . . . . .                      4 stars, tender or better
                                              4 squares, chewy or better
        [week 1, Friday, 1h left | $1.00 | fresh 25 | scraps 0]

        Nothing was cut, so the whole sheet goes in the bowl.
        [week 1, Friday, 1h left | $1.00 | fresh 25 | scraps 23 at toughness 10]

        You hold back 3 scraps, so that Reverend Pike will enjoy this sheet.
             a b c d e f g h i              This sheet is tender (toughness 9).
          1    . . . . .                    45 of 45 squares are uncut.
          2  . . . . . . . .                Still wanted:
          3  . . . . . . . .                  2 rabbits, melting
          4  . . . . . . . . .                4 stars, tender or better
          5  . . . . . . . . .                4 squares, chewy or better
          6      . . . . . .
        [week 1, Friday, 0h left | $1.00 | fresh 0 | scraps 3 at toughness 10]
        """,
    )
  })
}

test "a blend's amounts and refusals are as they were" with scenarios {
  scenarios.run(main.main, autostart: false, () => {
    check(
      6,
      "buy rabbit\nblend\nmix\nroll 7\nbake\nsleep\nblend 7 20\nblend\nbake\nblend 27\nbake\nblend\n",
      """
        rabbit: 8 squares, sells for $2.80. The cutter is yours.
            up          right       down        left
            ()  ##        ()####      ()        ()####
            ##  ##      ####        ######          ####
            ######        ######    ##  ##      ######
              ##                    ##  ##
        [week 1, Friday, 4h left | $11.00 | fresh 0 | scraps 0]

        There aren't enough scraps in the bowl.

        You mix 48 squares of fresh dough.
        [week 1, Friday, 3h left | $6.00 | fresh 48 | scraps 0]

             a b c d                        This sheet is melting (toughness 0).
          1    .                            7 of 7 squares are uncut.
          2  . . . .                        Still wanted:
          3    . .                            2 rabbits, melting
                                              4 stars, tender or better
                                              4 squares, chewy or better
        [week 1, Friday, 2h left | $6.00 | fresh 41 | scraps 0]

        Nothing was cut, so the whole sheet goes in the bowl.
        [week 1, Friday, 2h left | $6.00 | fresh 41 | scraps 7 at toughness 0]

        You wrap up the scraps and sleep. By morning they've dried out a little.
        [week 1, Saturday, 3h left | $6.00 | fresh 41 | scraps 7 at toughness 3]

             a b c d e f g                  This sheet is tender (toughness 4).
          1      . .                        27 of 27 squares are uncut.
          2  . . . . . .                    Still wanted:
          3  . . . . . . .                    2 rabbits, melting
          4  . . . . . . .                    4 stars, tender or better
          5    . . . . .                      4 squares, chewy or better
        [week 1, Saturday, 2h left | $6.00 | fresh 21 | scraps 0]

        There's a sheet on the board. Bake it first.

        Nothing was cut, so the whole sheet goes in the bowl.
        [week 1, Saturday, 2h left | $6.00 | fresh 21 | scraps 27 at toughness 4]

             a b c d e f g h i              This sheet is tender (toughness 8).
          1          . . .                  48 of 48 squares are uncut.
          2      . . . . . . .              Still wanted:
          3    . . . . . . . .                2 rabbits, melting
          4  . . . . . . . . .                4 stars, tender or better
          5  . . . . . . . . .                4 squares, chewy or better
          6    . . . . . . .
          7      . . . . .
        [week 1, Saturday, 1h left | $6.00 | fresh 0 | scraps 0]

        Nothing was cut, so the whole sheet goes in the bowl.
        [week 1, Saturday, 1h left | $6.00 | fresh 0 | scraps 48 at toughness 8]

        There isn't enough fresh dough. Mix a batch first.
        """,
    )
  })
}

test "one scrap is held back" with scenarios {
  scenarios.run(main.main, autostart: false, () => {
    check(
      7,
      "buy rabbit\nmix\nroll 10\nbake\nblend\n",
      """
        rabbit: 8 squares, sells for $2.80. The cutter is yours.
            up          right       down        left
            ()  ##        ()####      ()        ()####
            ##  ##      ####        ######          ####
            ######        ######    ##  ##      ######
              ##                    ##  ##
        [week 1, Friday, 4h left | $11.00 | fresh 0 | scraps 0]

        You mix 48 squares of fresh dough.
        [week 1, Friday, 3h left | $6.00 | fresh 48 | scraps 0]

             a b c d                        This sheet is melting (toughness 0).
          1  . . .                          10 of 10 squares are uncut.
          2  . . . .                        Still wanted:
          3    . . .                          2 rabbits, melting
                                              4 stars, tender or better
                                              4 squares, chewy or better
        [week 1, Friday, 2h left | $6.00 | fresh 38 | scraps 0]

        Nothing was cut, so the whole sheet goes in the bowl.
        [week 1, Friday, 2h left | $6.00 | fresh 38 | scraps 10 at toughness 0]

        You hold back 1 scrap, so that Madame Odile will enjoy this sheet.
             a b c d e f g h i              This sheet is melting (toughness 2).
          1      . . .                      47 of 47 squares are uncut.
          2  . . . . . . .                  Still wanted:
          3  . . . . . . . .                  2 rabbits, melting
          4  . . . . . . . .                  4 stars, tender or better
          5  . . . . . . . . .                4 squares, chewy or better
          6    . . . . . . .
          7        . . . . .
        [week 1, Friday, 1h left | $6.00 | fresh 0 | scraps 1 at toughness 0]
        """,
    )
  })
}

test "the other cuts keep their letters after a lift" with scenarios {
  scenarios.run(main.main, autostart: false, () => {
    check(
      1,
      "mix\nroll\nfill\nlift a\nlift b\nundo\n",
      """
        You mix 48 squares of fresh dough.
        [week 1, Friday, 3h left | $15.00 | fresh 48 | scraps 0]

             a b c d e f g h                This sheet is melting (toughness 0).
          1      . . . .                    48 of 48 squares are uncut.
          2  . . . . . . . .                Still wanted:
          3  . . . . . . . .                  2 rabbits, melting
          4  . . . . . . . .                  4 stars, tender or better
          5  . . . . . . . .                  4 squares, chewy or better
          6    . . . . . . .
          7      . . . . .
        [week 1, Friday, 2h left | $15.00 | fresh 0 | scraps 0]

        Your apprentice squeezes in 10 squares, for $2.50.
             a b c d e f g h                This sheet is melting (toughness 0).
          1     AAAABBBB                    8 of 48 squares are uncut.
          2 CCCCAAAABBBBDDDD                Cut: 10 squares
          3 CCCCEEEEFFFFDDDD                Still wanted:
          4 GGGGEEEEFFFFHHHH                  2 rabbits, melting
          5 GGGGIIIIJJJJHHHH                  4 stars, tender or better
          6    .IIIIJJJJ . .
          7      . . . . .
        [week 1, Friday, 2h left | $12.50 | fresh 0 | scraps 0]

             a b c d e f g h                This sheet is melting (toughness 0).
          1      . .BBBB                    12 of 48 squares are uncut.
          2 CCCC . .BBBBDDDD                Cut: 9 squares
          3 CCCCEEEEFFFFDDDD                Still wanted:
          4 GGGGEEEEFFFFHHHH                  2 rabbits, melting
          5 GGGGIIIIJJJJHHHH                  4 stars, tender or better
          6    .IIIIJJJJ . .
          7      . . . . .
        [week 1, Friday, 2h left | $12.50 | fresh 0 | scraps 0]

             a b c d e f g h                This sheet is melting (toughness 0).
          1      . . . .                    16 of 48 squares are uncut.
          2 CCCC . . . .DDDD                Cut: 8 squares
          3 CCCCEEEEFFFFDDDD                Still wanted:
          4 GGGGEEEEFFFFHHHH                  2 rabbits, melting
          5 GGGGIIIIJJJJHHHH                  4 stars, tender or better
          6    .IIIIJJJJ . .
          7      . . . . .
        [week 1, Friday, 2h left | $12.50 | fresh 0 | scraps 0]

             a b c d e f g h                This sheet is melting (toughness 0).
          1      . . . .                    20 of 48 squares are uncut.
          2 CCCC . . . .DDDD                Cut: 7 squares
          3 CCCCEEEEFFFFDDDD                Still wanted:
          4 GGGGEEEEFFFFHHHH                  2 rabbits, melting
          5 GGGGIIII . .HHHH                  4 stars, tender or better
          6    .IIII . . . .
          7      . . . . .
        [week 1, Friday, 2h left | $12.50 | fresh 0 | scraps 0]
        """,
    )
  })
}

test "a letter that's gone can't be lifted, and goes to the next cut" with scenarios {
  scenarios.run(main.main, autostart: false, () => {
    check(
      1,
      "mix\nroll\nsquare c2\nsquare e2\nsquare a4\nlift b\nlift b\nsquare e4\nundo\nundo\nlift a\nlift\n",
      """
        You mix 48 squares of fresh dough.
        [week 1, Friday, 3h left | $15.00 | fresh 48 | scraps 0]

             a b c d e f g h                This sheet is melting (toughness 0).
          1      . . . .                    48 of 48 squares are uncut.
          2  . . . . . . . .                Still wanted:
          3  . . . . . . . .                  2 rabbits, melting
          4  . . . . . . . .                  4 stars, tender or better
          5  . . . . . . . .                  4 squares, chewy or better
          6    . . . . . . .
          7      . . . . .
        [week 1, Friday, 2h left | $15.00 | fresh 0 | scraps 0]

             a b c d e f g h                This sheet is melting (toughness 0).
          1      . . . .                    44 of 48 squares are uncut.
          2  . .AAAA . . . .                Cut: 1 square
          3  . .AAAA . . . .                Still wanted:
          4  . . . . . . . .                  2 rabbits, melting
          5  . . . . . . . .                  4 stars, tender or better
          6    . . . . . . .                  3 squares, chewy or better
          7      . . . . .
        [week 1, Friday, 2h left | $15.00 | fresh 0 | scraps 0]

             a b c d e f g h                This sheet is melting (toughness 0).
          1      . . . .                    40 of 48 squares are uncut.
          2  . .AAAABBBB . .                Cut: 2 squares
          3  . .AAAABBBB . .                Still wanted:
          4  . . . . . . . .                  2 rabbits, melting
          5  . . . . . . . .                  4 stars, tender or better
          6    . . . . . . .                  2 squares, chewy or better
          7      . . . . .
        [week 1, Friday, 2h left | $15.00 | fresh 0 | scraps 0]

             a b c d e f g h                This sheet is melting (toughness 0).
          1      . . . .                    36 of 48 squares are uncut.
          2  . .AAAABBBB . .                Cut: 3 squares
          3  . .AAAABBBB . .                Still wanted:
          4 CCCC . . . . . .                  2 rabbits, melting
          5 CCCC . . . . . .                  4 stars, tender or better
          6    . . . . . . .                  1 square, chewy or better
          7      . . . . .
        [week 1, Friday, 2h left | $15.00 | fresh 0 | scraps 0]

             a b c d e f g h                This sheet is melting (toughness 0).
          1      . . . .                    40 of 48 squares are uncut.
          2  . .AAAA . . . .                Cut: 2 squares
          3  . .AAAA . . . .                Still wanted:
          4 CCCC . . . . . .                  2 rabbits, melting
          5 CCCC . . . . . .                  4 stars, tender or better
          6    . . . . . . .                  2 squares, chewy or better
          7      . . . . .
        [week 1, Friday, 2h left | $15.00 | fresh 0 | scraps 0]

        There's no such cut to lift.

             a b c d e f g h                This sheet is melting (toughness 0).
          1      . . . .                    36 of 48 squares are uncut.
          2  . .AAAA . . . .                Cut: 3 squares
          3  . .AAAA . . . .                Still wanted:
          4 CCCC . .BBBB . .                  2 rabbits, melting
          5 CCCC . .BBBB . .                  4 stars, tender or better
          6    . . . . . . .                  1 square, chewy or better
          7      . . . . .
        [week 1, Friday, 2h left | $15.00 | fresh 0 | scraps 0]

             a b c d e f g h                This sheet is melting (toughness 0).
          1      . . . .                    40 of 48 squares are uncut.
          2  . .AAAA . . . .                Cut: 2 squares
          3  . .AAAA . . . .                Still wanted:
          4 CCCC . . . . . .                  2 rabbits, melting
          5 CCCC . . . . . .                  4 stars, tender or better
          6    . . . . . . .                  2 squares, chewy or better
          7      . . . . .
        [week 1, Friday, 2h left | $15.00 | fresh 0 | scraps 0]

             a b c d e f g h                This sheet is melting (toughness 0).
          1      . . . .                    44 of 48 squares are uncut.
          2  . .AAAA . . . .                Cut: 1 square
          3  . .AAAA . . . .                Still wanted:
          4  . . . . . . . .                  2 rabbits, melting
          5  . . . . . . . .                  4 stars, tender or better
          6    . . . . . . .                  3 squares, chewy or better
          7      . . . . .
        [week 1, Friday, 2h left | $15.00 | fresh 0 | scraps 0]

             a b c d e f g h                This sheet is melting (toughness 0).
          1      . . . .                    48 of 48 squares are uncut.
          2  . . . . . . . .                Still wanted:
          3  . . . . . . . .                  2 rabbits, melting
          4  . . . . . . . .                  4 stars, tender or better
          5  . . . . . . . .                  4 squares, chewy or better
          6    . . . . . . .
          7      . . . . .
        [week 1, Friday, 2h left | $15.00 | fresh 0 | scraps 0]

        There's no such cut to lift.
        """,
    )
  })
}

test "the apprentice's cuts take the free letters" with scenarios {
  scenarios.run(main.main, autostart: false, () => {
    check(
      1,
      "buy star\nmix\nroll\nfill square\nlift e\nlift B\nlift i\nlift f\nfill\nundo\nbake\nreroll\nfill\n",
      """
        star: 6 squares, sells for $1.70. The cutter is yours.
            up          right       down        left
              ()        ()##        ()  ##        ()##
            ######        ####      ######      ####
            ##  ##      ####          ##          ####
        [week 1, Friday, 4h left | $15.00 | fresh 0 | scraps 0]

        You mix 48 squares of fresh dough.
        [week 1, Friday, 3h left | $10.00 | fresh 48 | scraps 0]

             a b c d e f g h                This sheet is melting (toughness 0).
          1      . . . .                    48 of 48 squares are uncut.
          2  . . . . . . . .                Still wanted:
          3  . . . . . . . .                  2 rabbits, melting
          4  . . . . . . . .                  4 stars, tender or better
          5  . . . . . . . .                  4 squares, chewy or better
          6    . . . . . . .
          7      . . . . .
        [week 1, Friday, 2h left | $10.00 | fresh 0 | scraps 0]

        Your apprentice squeezes in 10 squares, for $2.50.
             a b c d e f g h                This sheet is melting (toughness 0).
          1     AAAABBBB                    8 of 48 squares are uncut.
          2 CCCCAAAABBBBDDDD                Cut: 10 squares
          3 CCCCEEEEFFFFDDDD                Still wanted:
          4 GGGGEEEEFFFFHHHH                  2 rabbits, melting
          5 GGGGIIIIJJJJHHHH                  4 stars, tender or better
          6    .IIIIJJJJ . .
          7      . . . . .
        [week 1, Friday, 2h left | $7.50 | fresh 0 | scraps 0]

             a b c d e f g h                This sheet is melting (toughness 0).
          1     AAAABBBB                    12 of 48 squares are uncut.
          2 CCCCAAAABBBBDDDD                Cut: 9 squares
          3 CCCC . .FFFFDDDD                Still wanted:
          4 GGGG . .FFFFHHHH                  2 rabbits, melting
          5 GGGGIIIIJJJJHHHH                  4 stars, tender or better
          6    .IIIIJJJJ . .
          7      . . . . .
        [week 1, Friday, 2h left | $7.50 | fresh 0 | scraps 0]

             a b c d e f g h                This sheet is melting (toughness 0).
          1     AAAA . .                    16 of 48 squares are uncut.
          2 CCCCAAAA . .DDDD                Cut: 8 squares
          3 CCCC . .FFFFDDDD                Still wanted:
          4 GGGG . .FFFFHHHH                  2 rabbits, melting
          5 GGGGIIIIJJJJHHHH                  4 stars, tender or better
          6    .IIIIJJJJ . .
          7      . . . . .
        [week 1, Friday, 2h left | $7.50 | fresh 0 | scraps 0]

             a b c d e f g h                This sheet is melting (toughness 0).
          1     AAAA . .                    20 of 48 squares are uncut.
          2 CCCCAAAA . .DDDD                Cut: 7 squares
          3 CCCC . .FFFFDDDD                Still wanted:
          4 GGGG . .FFFFHHHH                  2 rabbits, melting
          5 GGGG . .JJJJHHHH                  4 stars, tender or better
          6    . . .JJJJ . .
          7      . . . . .
        [week 1, Friday, 2h left | $7.50 | fresh 0 | scraps 0]

             a b c d e f g h                This sheet is melting (toughness 0).
          1     AAAA . .                    24 of 48 squares are uncut.
          2 CCCCAAAA . .DDDD                Cut: 6 squares
          3 CCCC . . . .DDDD                Still wanted:
          4 GGGG . . . .HHHH                  2 rabbits, melting
          5 GGGG . .JJJJHHHH                  4 stars, tender or better
          6    . . .JJJJ . .
          7      . . . . .
        [week 1, Friday, 2h left | $7.50 | fresh 0 | scraps 0]

        Your apprentice squeezes in 2 stars, for $0.50.
             a b c d e f g h                This sheet is melting (toughness 0).
          1     AAAA . .                    12 of 48 squares are uncut.
          2 CCCCAAAABB .DDDD                Cut: 6 squares, 2 stars
          3 CCCC .BBBBBBDDDD                Still wanted:
          4 GGGG .BB .BBHHHH                  2 rabbits, melting
          5 GGGGEEEEJJJJHHHH                  2 stars, tender or better
          6   EEEE .JJJJ . .
          7     EEEE . . .
        [week 1, Friday, 2h left | $7.00 | fresh 0 | scraps 0]

             a b c d e f g h                This sheet is melting (toughness 0).
          1     AAAA . .                    18 of 48 squares are uncut.
          2 CCCCAAAABB .DDDD                Cut: 6 squares, 1 star
          3 CCCC .BBBBBBDDDD                Still wanted:
          4 GGGG .BB .BBHHHH                  2 rabbits, melting
          5 GGGG . .JJJJHHHH                  3 stars, tender or better
          6    . . .JJJJ . .
          7      . . . . .
        [week 1, Friday, 2h left | $7.00 | fresh 0 | scraps 0]

        Out of the oven, melting (toughness 0): 6 squares, 1 star.
        You put 18 scraps in the bowl.
        [week 1, Friday, 2h left | $7.00 | fresh 0 | scraps 18 at toughness 0]

             a b c d e                      This sheet is chewy (toughness 10).
          1    . . .                        18 of 18 squares are uncut.
          2  . . . . .                      Still wanted:
          3  . . . . .                        2 rabbits, melting
          4  . . . . .                        3 stars, tender or better
        [week 1, Friday, 1h left | $7.00 | fresh 0 | scraps 0]

        Your apprentice squeezes in 1 square, 1 star, for $0.50.
             a b c d e                      This sheet is chewy (toughness 10).
          1   AA . .                        8 of 18 squares are uncut.
          2 AAAAAABBBB                      Cut: 1 square, 1 star
          3 AA .AABBBB                      Still wanted:
          4  . . . . .                        2 rabbits, melting
                                              3 stars, tender or better
        [week 1, Friday, 1h left | $6.50 | fresh 0 | scraps 0]
        """,
    )
  })
}

test "a loaded season shows the letters that it had" with scenarios {
  scenarios.run(main.main, autostart: false, () => {
    check(
      1,
      "mix\nroll\nfill\nlift a\nsave ann\nlift c\nsquare c1\nquit\n",
      """
        You mix 48 squares of fresh dough.
        [week 1, Friday, 3h left | $15.00 | fresh 48 | scraps 0]

             a b c d e f g h                This sheet is melting (toughness 0).
          1      . . . .                    48 of 48 squares are uncut.
          2  . . . . . . . .                Still wanted:
          3  . . . . . . . .                  2 rabbits, melting
          4  . . . . . . . .                  4 stars, tender or better
          5  . . . . . . . .                  4 squares, chewy or better
          6    . . . . . . .
          7      . . . . .
        [week 1, Friday, 2h left | $15.00 | fresh 0 | scraps 0]

        Your apprentice squeezes in 10 squares, for $2.50.
             a b c d e f g h                This sheet is melting (toughness 0).
          1     AAAABBBB                    8 of 48 squares are uncut.
          2 CCCCAAAABBBBDDDD                Cut: 10 squares
          3 CCCCEEEEFFFFDDDD                Still wanted:
          4 GGGGEEEEFFFFHHHH                  2 rabbits, melting
          5 GGGGIIIIJJJJHHHH                  4 stars, tender or better
          6    .IIIIJJJJ . .
          7      . . . . .
        [week 1, Friday, 2h left | $12.50 | fresh 0 | scraps 0]

             a b c d e f g h                This sheet is melting (toughness 0).
          1      . .BBBB                    12 of 48 squares are uncut.
          2 CCCC . .BBBBDDDD                Cut: 9 squares
          3 CCCCEEEEFFFFDDDD                Still wanted:
          4 GGGGEEEEFFFFHHHH                  2 rabbits, melting
          5 GGGGIIIIJJJJHHHH                  4 stars, tender or better
          6    .IIIIJJJJ . .
          7      . . . . .
        [week 1, Friday, 2h left | $12.50 | fresh 0 | scraps 0]

        Saved as ann (seed 1). Every move is kept from now on.
        [week 1, Friday, 2h left | $12.50 | fresh 0 | scraps 0]

             a b c d e f g h                This sheet is melting (toughness 0).
          1      . .BBBB                    16 of 48 squares are uncut.
          2  . . . .BBBBDDDD                Cut: 8 squares
          3  . .EEEEFFFFDDDD                Still wanted:
          4 GGGGEEEEFFFFHHHH                  2 rabbits, melting
          5 GGGGIIIIJJJJHHHH                  4 stars, tender or better
          6    .IIIIJJJJ . .
          7      . . . . .
        [week 1, Friday, 2h left | $12.50 | fresh 0 | scraps 0]

             a b c d e f g h                This sheet is melting (toughness 0).
          1     AAAABBBB                    12 of 48 squares are uncut.
          2  . .AAAABBBBDDDD                Cut: 9 squares
          3  . .EEEEFFFFDDDD                Still wanted:
          4 GGGGEEEEFFFFHHHH                  2 rabbits, melting
          5 GGGGIIIIJJJJHHHH                  4 stars, tender or better
          6    .IIIIJJJJ . .
          7      . . . . .
        [week 1, Friday, 2h left | $12.50 | fresh 0 | scraps 0]

        You hang up your apron with $12.50.
        """,
    )

    check(
      2,
      "load ann\nlift c\nundo\nlift d\nquit\n",
      """
        Welcome back to ann (seed 1).
             a b c d e f g h                This sheet is melting (toughness 0).
          1     AAAABBBB                    12 of 48 squares are uncut.
          2  . .AAAABBBBDDDD                Cut: 9 squares
          3  . .EEEEFFFFDDDD                Still wanted:
          4 GGGGEEEEFFFFHHHH                  2 rabbits, melting
          5 GGGGIIIIJJJJHHHH                  4 stars, tender or better
          6    .IIIIJJJJ . .
          7      . . . . .
        Of 48 squares mixed: 0 in cookies, 0 in the bowl, 0 in the trash, 48 still to use.
        Orders for week 1 of 6:
          Madame Odile     2 rabbits, melting           $3.92 each  needs a cutter
          Reverend Pike    4 stars, tender or better    $2.04 each  needs a cutter
          The school       4 squares, chewy or better   $0.60 each  4 ready
        Spare: 5 squares
        [week 1, Friday, 2h left | $12.50 | fresh 0 | scraps 0]

        There's no such cut to lift.

             a b c d e f g h                This sheet is melting (toughness 0).
          1      . .BBBB                    16 of 48 squares are uncut.
          2  . . . .BBBBDDDD                Cut: 8 squares
          3  . .EEEEFFFFDDDD                Still wanted:
          4 GGGGEEEEFFFFHHHH                  2 rabbits, melting
          5 GGGGIIIIJJJJHHHH                  4 stars, tender or better
          6    .IIIIJJJJ . .
          7      . . . . .
        [week 1, Friday, 2h left | $12.50 | fresh 0 | scraps 0]

             a b c d e f g h                This sheet is melting (toughness 0).
          1      . .BBBB                    20 of 48 squares are uncut.
          2  . . . .BBBB . .                Cut: 7 squares
          3  . .EEEEFFFF . .                Still wanted:
          4 GGGGEEEEFFFFHHHH                  2 rabbits, melting
          5 GGGGIIIIJJJJHHHH                  4 stars, tender or better
          6    .IIIIJJJJ . .
          7      . . . . .
        [week 1, Friday, 2h left | $12.50 | fresh 0 | scraps 0]

        You hang up your apron with $12.50.
        """,
    )
  })
}

test "a season from before cuts kept their letters loads with the same cuts" with scenarios {
  scenarios.run(main.main, autostart: false, () => {
    write_file(
      "seasons/old.stall",
      "Scraps and Sugar 1, seed 1\nmix\nroll\napprentice\nlift a\nlift b\ncheck c2ce1101\n",
    )
    check(
      3,
      "load old\nlift b\nlift e\nload old\nquit\n",
      """
        Welcome back to old (seed 1).
             a b c d e f g h                This sheet is melting (toughness 0).
          1      . .BBBB                    16 of 48 squares are uncut.
          2  . . . .BBBBDDDD                Cut: 8 squares
          3  . .EEEEFFFFDDDD                Still wanted:
          4 GGGGEEEEFFFFHHHH                  2 rabbits, melting
          5 GGGGIIIIJJJJHHHH                  4 stars, tender or better
          6    .IIIIJJJJ . .
          7      . . . . .
        Of 48 squares mixed: 0 in cookies, 0 in the bowl, 0 in the trash, 48 still to use.
        Orders for week 1 of 6:
          Madame Odile     2 rabbits, melting           $3.92 each  needs a cutter
          Reverend Pike    4 stars, tender or better    $2.04 each  needs a cutter
          The school       4 squares, chewy or better   $0.60 each  4 ready
        Spare: 4 squares
        [week 1, Friday, 2h left | $12.50 | fresh 0 | scraps 0]

             a b c d e f g h                This sheet is melting (toughness 0).
          1      . . . .                    20 of 48 squares are uncut.
          2  . . . . . .DDDD                Cut: 7 squares
          3  . .EEEEFFFFDDDD                Still wanted:
          4 GGGGEEEEFFFFHHHH                  2 rabbits, melting
          5 GGGGIIIIJJJJHHHH                  4 stars, tender or better
          6    .IIIIJJJJ . .
          7      . . . . .
        [week 1, Friday, 2h left | $12.50 | fresh 0 | scraps 0]

             a b c d e f g h                This sheet is melting (toughness 0).
          1      . . . .                    24 of 48 squares are uncut.
          2  . . . . . .DDDD                Cut: 6 squares
          3  . . . .FFFFDDDD                Still wanted:
          4 GGGG . .FFFFHHHH                  2 rabbits, melting
          5 GGGGIIIIJJJJHHHH                  4 stars, tender or better
          6    .IIIIJJJJ . .
          7      . . . . .
        [week 1, Friday, 2h left | $12.50 | fresh 0 | scraps 0]

        Welcome back to old (seed 1).
             a b c d e f g h                This sheet is melting (toughness 0).
          1      . . . .                    24 of 48 squares are uncut.
          2  . . . . . .DDDD                Cut: 6 squares
          3  . . . .FFFFDDDD                Still wanted:
          4 GGGG . .FFFFHHHH                  2 rabbits, melting
          5 GGGGIIIIJJJJHHHH                  4 stars, tender or better
          6    .IIIIJJJJ . .
          7      . . . . .
        Of 48 squares mixed: 0 in cookies, 0 in the bowl, 0 in the trash, 48 still to use.
        Orders for week 1 of 6:
          Madame Odile     2 rabbits, melting           $3.92 each  needs a cutter
          Reverend Pike    4 stars, tender or better    $2.04 each  needs a cutter
          The school       4 squares, chewy or better   $0.60 each  4 ready
        Spare: 2 squares
        [week 1, Friday, 2h left | $12.50 | fresh 0 | scraps 0]

        You hang up your apron with $12.50.
        """,
    )
  })
}

test "load and quit say nothing more while the saved copy is good" with scenarios {
  scenarios.run(main.main, autostart: false, () => {
    check(
      1,
      "save bob\nsave ann\nmix\nload bob\nload ann\nquit\n",
      """
        Saved as bob (seed 1). Every move is kept from now on.
        [week 1, Friday, 4h left | $20.00 | fresh 0 | scraps 0]

        Saved as ann (seed 1). Every move is kept from now on.
        [week 1, Friday, 4h left | $20.00 | fresh 0 | scraps 0]

        You mix 48 squares of fresh dough.
        [week 1, Friday, 3h left | $15.00 | fresh 48 | scraps 0]

        Welcome back to bob (seed 1).
        The board is empty.
        Of 0 squares mixed: 0 in cookies, 0 in the bowl, 0 in the trash.
        Orders for week 1 of 6:
          Madame Odile     2 rabbits, melting           $3.92 each  needs a cutter
          Reverend Pike    4 stars, tender or better    $2.04 each  needs a cutter
          The school       4 squares, chewy or better   $0.60 each  0 ready
        [week 1, Friday, 4h left | $20.00 | fresh 0 | scraps 0]

        Welcome back to ann (seed 1).
        The board is empty.
        Of 48 squares mixed: 0 in cookies, 0 in the bowl, 0 in the trash, 48 still to use.
        Orders for week 1 of 6:
          Madame Odile     2 rabbits, melting           $3.92 each  needs a cutter
          Reverend Pike    4 stars, tender or better    $2.04 each  needs a cutter
          The school       4 squares, chewy or better   $0.60 each  0 ready
        [week 1, Friday, 3h left | $15.00 | fresh 48 | scraps 0]

        You hang up your apron with $15.00.
        """,
    )
  })
}
