# Friday's rerolls are still chewy at Saturday's market. Of six stars, the vicar buys four at half
# of $2.04, and passers-by two at 68 cents.

$ scraps --seed 1
> buy star
= star-cutter
[week 1, Friday, 4h left | $15.00 | fresh 0 | scraps 0]

> mix
You mix 48 squares of fresh dough.
[week 1, Friday, 3h left | $10.00 | fresh 48 | scraps 0]

> roll
= first-sheet
[week 1, Friday, 2h left | $10.00 | fresh 0 | scraps 0]

> bake
Nothing was cut, so the whole sheet goes in the bowl.
[week 1, Friday, 2h left | $10.00 | fresh 0 | scraps 48 at toughness 0]

> reroll
     a b c d e f g h i              This sheet is chewy (toughness 10).
  1      . . . . .                  48 of 48 squares are uncut.
  2    . . . . . . .                Still wanted:
  3  . . . . . . . . .                2 rabbits, melting
  4  . . . . . . . . .                4 stars, tender or better
  5  . . . . . . . . .                4 squares, chewy or better
  6    . . . . . . .
  7          . .
[week 1, Friday, 1h left | $10.00 | fresh 0 | scraps 0]

> fill star
Your apprentice squeezes in 6 stars, for $1.50.
     a b c d e f g h i              This sheet is chewy (toughness 10).
  1     AA .BBBB .                  12 of 48 squares are uncut.
  2   AAAAAA .BBBBCC                Cut: 6 stars
  3 DDAADDAABBBBCCCCCC              Still wanted:
  4 DDDDDDEE .FFCCFFCC                2 rabbits, melting
  5  .DDEEEEEEFFFFFF .                4 stars, tender or better
  6    .EE .EE .FF .                  4 squares, chewy or better
  7          . .
[week 1, Friday, 1h left | $8.50 | fresh 0 | scraps 0]

> bake
Out of the oven, chewy (toughness 10): 6 stars.
You put 12 scraps in the bowl.
[week 1, Friday, 1h left | $8.50 | fresh 0 | scraps 12 at toughness 10]

> sleep
You wrap up the scraps and sleep. By morning they've dried out a little.
[week 1, Saturday, 3h left | $8.50 | fresh 0 | scraps 12 at toughness 13]

> mix
You mix 48 squares of fresh dough.
[week 1, Saturday, 2h left | $3.50 | fresh 48 | scraps 12 at toughness 13]

> roll
     a b c d e f g h i              This sheet is melting (toughness 0).
  1        . . . . .                48 of 48 squares are uncut.
  2    . . . . . . . .              Still wanted:
  3    . . . . . . . .                2 rabbits, melting
  4  . . . . . . . . .                4 stars, tender or better
  5  . . . . . . . . .                4 squares, chewy or better
  6    . . . . . . .
  7        . .
[week 1, Saturday, 1h left | $3.50 | fresh 0 | scraps 12 at toughness 13]

> fill square
Your apprentice squeezes in 10 squares, for $2.50.
     a b c d e f g h i              This sheet is melting (toughness 0).
  1       AAAABBBB .                8 of 48 squares are uncut.
  2   CCCCAAAABBBBDDDD              Cut: 10 squares
  3   CCCCEEEEFFFFDDDD              Still wanted:
  4 GGGG .EEEEFFFFHHHH                2 rabbits, melting
  5 GGGGIIIIJJJJ .HHHH                4 stars, tender or better
  6    .IIIIJJJJ . .
  7        . .
[week 1, Saturday, 1h left | $1.00 | fresh 0 | scraps 12 at toughness 13]

> bake
Out of the oven, melting (toughness 0): 10 squares.
You put 8 scraps in the bowl.
[week 1, Saturday, 1h left | $1.00 | fresh 0 | scraps 20 at toughness 8]

> orders
Orders for week 1 of 6:
  Madame Odile     2 rabbits, melting           $3.92 each  needs a cutter
  Reverend Pike    4 stars, tender or better    $2.04 each  4 ready, 4 too tough
  The school       4 squares, chewy or better   $0.60 each  4 ready
Spare: 6 squares, 2 stars
[week 1, Saturday, 1h left | $1.00 | fresh 0 | scraps 20 at toughness 8]

> market
MARKET DAY
  Madame Odile     0 of 2 rabbits   $0.00  let down, and cuts back to 1
      "And what am I to put on the other plates?"
  Reverend Pike    4 of 4 stars     $4.08  content, and orders the same
      "I forgive you. My teeth may not."
  The school       4 of 4 squares   $2.40  delighted, and orders 3 moons
      "Five whole minutes of silence. Thank you."
  Passers-by       6 cookies        $2.56
Your apprentice eats the rest: 2 squares.
You take $9.04, and now have $10.04.
You throw out 20 squares of leftover dough.
Of 96 squares mixed: 76 in cookies, 0 in the bowl, 20 in the trash.

Word gets around. You have a new regular: Old Tam.
Orders for week 2 of 6:
  Madame Odile     1 rabbit, melting            $3.92 each  needs a cutter
  Reverend Pike    4 stars, tender or better    $2.04 each  0 ready
  The school       3 moons, chewy or better     $1.10 each  needs a cutter
  Old Tam          4 stars, however tough       $1.36 each  0 ready
[week 2, Friday, 4h left | $10.04 | fresh 0 | scraps 0]
