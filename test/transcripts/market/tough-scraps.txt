# Scraps toughen with each reroll and overnight, and share that with the rest of the bowl.

$ scraps --seed 1
> mix
You mix 48 squares of fresh dough.
[week 1, Friday, 3h left | $15.00 | fresh 48 | scraps 0]

> roll 4
= smallest-sheet
[week 1, Friday, 2h left | $15.00 | fresh 44 | scraps 0]

> bake
Nothing was cut, so the whole sheet goes in the bowl.
[week 1, Friday, 2h left | $15.00 | fresh 44 | scraps 4 at toughness 0]

> reroll
     a b c                          This sheet is chewy (toughness 10).
  1    .                            4 of 4 squares are uncut.
  2  . . .                          Still wanted:
                                      2 rabbits, melting
                                      4 stars, tender or better
                                      4 squares, chewy or better
[week 1, Friday, 1h left | $15.00 | fresh 44 | scraps 0]

> bake
Nothing was cut, so the whole sheet goes in the bowl.
[week 1, Friday, 1h left | $15.00 | fresh 44 | scraps 4 at toughness 10]

> sleep
You wrap up the scraps and sleep. By morning they've dried out a little.
[week 1, Saturday, 3h left | $15.00 | fresh 44 | scraps 4 at toughness 13]

> reroll
     a b c                          This sheet is tough (toughness 23).
  1  . . .                          4 of 4 squares are uncut.
  2    .                            Still wanted:
                                      2 rabbits, melting
                                      4 stars, tender or better
                                      4 squares, chewy or better
[week 1, Saturday, 2h left | $15.00 | fresh 44 | scraps 0]

> bake
Nothing was cut, so the whole sheet goes in the bowl.
[week 1, Saturday, 2h left | $15.00 | fresh 44 | scraps 4 at toughness 23]

> roll
     a b c d e f g h i              This sheet is melting (toughness 0).
  1        . . . .                  44 of 44 squares are uncut.
  2    . . . . . . . .              Still wanted:
  3    . . . . . . . .                2 rabbits, melting
  4  . . . . . . . . .                4 stars, tender or better
  5    . . . . . . . .                4 squares, chewy or better
  6    . . . . . . .
[week 1, Saturday, 1h left | $15.00 | fresh 0 | scraps 4 at toughness 23]

> bake
Nothing was cut, so the whole sheet goes in the bowl.
[week 1, Saturday, 1h left | $15.00 | fresh 0 | scraps 48 at toughness 2]

> reroll
     a b c d e f g h i              This sheet is chewy (toughness 12).
  1    . . . . .                    48 of 48 squares are uncut.
  2  . . . . . . . .                Still wanted:
  3  . . . . . . . .                  2 rabbits, melting
  4  . . . . . . . . .                4 stars, tender or better
  5  . . . . . . . . .                4 squares, chewy or better
  6    . . . . . . .
  7          . .
[week 1, Saturday, 0h left | $15.00 | fresh 0 | scraps 0]

> square c2
     a b c d e f g h i              This sheet is chewy (toughness 12).
  1    . . . . .                    44 of 48 squares are uncut.
  2  . .AAAA . . . .                Cut: 1 square
  3  . .AAAA . . . .                Still wanted:
  4  . . . . . . . . .                2 rabbits, melting
  5  . . . . . . . . .                4 stars, tender or better
  6    . . . . . . .                  3 squares, chewy or better
  7          . .
[week 1, Saturday, 0h left | $15.00 | fresh 0 | scraps 0]

> bake
Out of the oven, chewy (toughness 12): 1 square.
You put 44 scraps in the bowl.
[week 1, Saturday, 0h left | $15.00 | fresh 0 | scraps 44 at toughness 12]

> market
MARKET DAY
  Madame Odile     0 of 2 rabbits   $0.00  let down, and cuts back to 1
      "And what am I to put on the other plates?"
  Reverend Pike    0 of 4 stars     $0.00  let down, and cuts back to 2
      "Loaves and fishes it is, then."
  The school       1 of 4 squares   $0.60  let down, and cuts back to 2
      "Well, it's one way to teach subtraction."
You take $0.60, and now have $15.60.
You throw out 44 squares of leftover dough.
Of 48 squares mixed: 4 in cookies, 0 in the bowl, 44 in the trash.

Orders for week 2 of 6:
  Madame Odile     1 rabbit, melting            $3.92 each  needs a cutter
  Reverend Pike    2 stars, tender or better    $2.04 each  needs a cutter
  The school       2 squares, chewy or better   $0.60 each  0 ready
[week 2, Friday, 4h left | $15.60 | fresh 0 | scraps 0]
