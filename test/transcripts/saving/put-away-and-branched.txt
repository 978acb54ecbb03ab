# A season is put away mid-sheet, taken up again, and branched under a new name.

$ scraps --seed 1
> buy star
= star-cutter
[week 1, Friday, 4h left | $15.00 | fresh 0 | scraps 0]

> mix
You mix 48 squares of fresh dough.
[week 1, Friday, 3h left | $10.00 | fresh 48 | scraps 0]

> roll
= first-sheet
[week 1, Friday, 2h left | $10.00 | fresh 0 | scraps 0]

> star d2
= first-sheet-with-one-star
[week 1, Friday, 2h left | $10.00 | fresh 0 | scraps 0]

> save Ann
Saved as ann (seed 1). Every move is kept from now on.
[week 1, Friday, 2h left | $10.00 | fresh 0 | scraps 0]

> fill
Your apprentice squeezes in 2 squares, 3 stars, for $1.25.
     a b c d e f g h                This sheet is melting (toughness 0).
  1      . . . .                    16 of 48 squares are uncut.
  2 EEEE .AA .BBBB .                Cut: 2 squares, 4 stars
  3 EEEEAAAAAA .BBBB                Still wanted:
  4  .CCAACCAABBBB .                  2 rabbits, melting
  5  .CCCCCCDD .FFFF                  2 squares, chewy or better
  6    .CCDDDDDDFFFF
  7      .DD .DD .
[week 1, Friday, 2h left | $8.75 | fresh 0 | scraps 0]

> quit
You hang up your apron with $8.75.

$ scraps --seed 2
> load ann
Welcome back to ann (seed 1).
     a b c d e f g h                This sheet is melting (toughness 0).
  1      . . . .                    16 of 48 squares are uncut.
  2 EEEE .AA .BBBB .                Cut: 2 squares, 4 stars
  3 EEEEAAAAAA .BBBB                Still wanted:
  4  .CCAACCAABBBB .                  2 rabbits, melting
  5  .CCCCCCDD .FFFF                  2 squares, chewy or better
  6    .CCDDDDDDFFFF
  7      .DD .DD .
Of 48 squares mixed: 0 in cookies, 0 in the bowl, 0 in the trash, 48 still to use.
Orders for week 1 of 6:
  Madame Odile     2 rabbits, melting           $3.92 each  needs a cutter
  Reverend Pike    4 stars, tender or better    $2.04 each  4 ready
  The school       4 squares, chewy or better   $0.60 each  2 ready
[week 1, Friday, 2h left | $8.75 | fresh 0 | scraps 0]

> square a2
That would overlap another cookie at a2.

> lift
     a b c d e f g h                This sheet is melting (toughness 0).
  1      . . . .                    20 of 48 squares are uncut.
  2 EEEE .AA .BBBB .                Cut: 1 square, 4 stars
  3 EEEEAAAAAA .BBBB                Still wanted:
  4  .CCAACCAABBBB .                  2 rabbits, melting
  5  .CCCCCCDD . . .                  3 squares, chewy or better
  6    .CCDDDDDD . .
  7      .DD .DD .
[week 1, Friday, 2h left | $8.75 | fresh 0 | scraps 0]

> bake
Out of the oven, melting (toughness 0): 1 square, 4 stars.
You put 20 scraps in the bowl.
[week 1, Friday, 2h left | $8.75 | fresh 0 | scraps 20 at toughness 0]

> sleep
You wrap up the scraps and sleep. By morning they've dried out a little.
[week 1, Saturday, 3h left | $8.75 | fresh 0 | scraps 20 at toughness 3]

> reroll
     a b c d e                      This sheet is chewy (toughness 13).
  1      . .                        20 of 20 squares are uncut.
  2  . . . . .                      Still wanted:
  3  . . . . .                        2 rabbits, melting
  4  . . . . .                        3 squares, chewy or better
  5    . . .
[week 1, Saturday, 2h left | $8.75 | fresh 0 | scraps 0]

$ scraps --seed 3
> seasons
ann: week 1, Saturday, $8.75
[week 1, Friday, 4h left | $20.00 | fresh 0 | scraps 0]

> load ANN
= welcome-back-to-a-chewy-sheet
[week 1, Saturday, 2h left | $8.75 | fresh 0 | scraps 0]

> save plan-2
Saved as plan-2 (seed 1). Every move is kept from now on.
[week 1, Saturday, 2h left | $8.75 | fresh 0 | scraps 0]

> bake
Nothing was cut, so the whole sheet goes in the bowl.
[week 1, Saturday, 2h left | $8.75 | fresh 0 | scraps 20 at toughness 13]

> market
MARKET DAY
  Madame Odile     0 of 2 rabbits   $0.00  let down, and cuts back to 1
      "And what am I to put on the other plates?"
  Reverend Pike    4 of 4 stars     $8.16  delighted, and orders 3 rabbits
      "I shall work these into Sunday's sermon."
  The school       1 of 4 squares   $0.60  let down, and cuts back to 2
      "Well, it's one way to teach subtraction."
You take $8.76, and now have $17.51.
You throw out 20 squares of leftover dough.
Of 48 squares mixed: 28 in cookies, 0 in the bowl, 20 in the trash.

Word gets around. You have a new regular: Old Tam.
Orders for week 2 of 6:
  Madame Odile     1 rabbit, melting            $3.92 each  needs a cutter
  Reverend Pike    3 rabbits, tender or better  $3.36 each  needs a cutter
  The school       2 squares, chewy or better   $0.60 each  0 ready
  Old Tam          4 stars, however tough       $1.36 each  0 ready
[week 2, Friday, 4h left | $17.51 | fresh 0 | scraps 0]

> save plan-2
Saved as plan-2 (seed 1). Every move is kept from now on.
[week 2, Friday, 4h left | $17.51 | fresh 0 | scraps 0]

> save ann
There's already a season called ann.

> seasons
ann: week 1, Saturday, $8.75
plan-2: week 2, Friday, $17.51
[week 2, Friday, 4h left | $17.51 | fresh 0 | scraps 0]

> load ann
= welcome-back-to-a-chewy-sheet
[week 1, Saturday, 2h left | $8.75 | fresh 0 | scraps 0]

> quit
You hang up your apron with $8.75.
