# A plain blend passes over a regular whose order is covered.

$ scraps --seed 1
> buy star
= star-cutter
[week 1, Friday, 4h left | $15.00 | fresh 0 | scraps 0]

> buy rabbit
= rabbit-cutter
[week 1, Friday, 4h left | $6.00 | fresh 0 | scraps 0]

> mix
You mix 48 squares of fresh dough.
[week 1, Friday, 3h left | $1.00 | fresh 48 | scraps 0]

> roll
= first-sheet
[week 1, Friday, 2h left | $1.00 | fresh 0 | scraps 0]

> star d2
= first-sheet-with-one-star
[week 1, Friday, 2h left | $1.00 | fresh 0 | scraps 0]

> fill
Your apprentice squeezes in 1 square, 1 star, 2 rabbits, for $1.00.
     a b c d e f g h                This sheet is melting (toughness 0).
  1      . . . .                    16 of 48 squares are uncut.
  2 EEEE .AA .BB .BB                Cut: 1 square, 2 stars, 2 rabbits
  3 EEEEAAAAAABB .BB                Still wanted:
  4  .CCAACCAABBBBBB                  2 stars, tender or better
  5  .CC .CCDDDDBB .                  3 squares, chewy or better
  6   CCCCCC .DDDD .
  7     CC .DDDD .
[week 1, Friday, 2h left | $0.00 | fresh 0 | scraps 0]

> bake
Out of the oven, melting (toughness 0): 1 square, 2 stars, 2 rabbits.
You put 16 scraps in the bowl.
[week 1, Friday, 2h left | $0.00 | fresh 0 | scraps 16 at toughness 0]

> mix
You mix 48 squares of fresh dough. The miller puts it on your tab.
[week 1, Friday, 1h left | -$5.00 | fresh 48 | scraps 16 at toughness 0]

> blend
     a b c d e f g h i              This sheet is tender (toughness 3).
  1    . . . . .                    64 of 64 squares are uncut.
  2  . . . . . . . .                Still wanted:
  3  . . . . . . . . .                2 stars, tender or better
  4  . . . . . . . . .                3 squares, chewy or better
  5  . . . . . . . . .
  6  . . . . . . . . .
  7    . . . . . . . .
  8      . . . . . .
  9            .
[week 1, Friday, 0h left | -$5.00 | fresh 0 | scraps 0]
