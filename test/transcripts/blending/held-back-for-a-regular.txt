# A plain blend holds scraps back for Madame Odile.

$ scraps --seed 1
> buy rabbit
= rabbit-cutter
[week 1, Friday, 4h left | $11.00 | fresh 0 | scraps 0]

> mix
You mix 48 squares of fresh dough.
[week 1, Friday, 3h left | $6.00 | fresh 48 | scraps 0]

> roll
= first-sheet
[week 1, Friday, 2h left | $6.00 | fresh 0 | scraps 0]

> square c2
= first-sheet-with-one-square
[week 1, Friday, 2h left | $6.00 | fresh 0 | scraps 0]

> square e2
= first-sheet-with-two-squares
[week 1, Friday, 2h left | $6.00 | fresh 0 | scraps 0]

> square a2
     a b c d e f g h                This sheet is melting (toughness 0).
  1      . . . .                    36 of 48 squares are uncut.
  2 CCCCAAAABBBB . .                Cut: 3 squares
  3 CCCCAAAABBBB . .                Still wanted:
  4  . . . . . . . .                  2 rabbits, melting
  5  . . . . . . . .                  4 stars, tender or better
  6    . . . . . . .                  1 square, chewy or better
  7      . . . . .
[week 1, Friday, 2h left | $6.00 | fresh 0 | scraps 0]

> square g2
     a b c d e f g h                This sheet is melting (toughness 0).
  1      . . . .                    32 of 48 squares are uncut.
  2 CCCCAAAABBBBDDDD                Cut: 4 squares
  3 CCCCAAAABBBBDDDD                Still wanted:
  4  . . . . . . . .                  2 rabbits, melting
  5  . . . . . . . .                  4 stars, tender or better
  6    . . . . . . .
  7      . . . . .
[week 1, Friday, 2h left | $6.00 | fresh 0 | scraps 0]

> square a4
     a b c d e f g h                This sheet is melting (toughness 0).
  1      . . . .                    28 of 48 squares are uncut.
  2 CCCCAAAABBBBDDDD                Cut: 5 squares
  3 CCCCAAAABBBBDDDD                Still wanted:
  4 EEEE . . . . . .                  2 rabbits, melting
  5 EEEE . . . . . .                  4 stars, tender or better
  6    . . . . . . .
  7      . . . . .
[week 1, Friday, 2h left | $6.00 | fresh 0 | scraps 0]

> square c4
     a b c d e f g h                This sheet is melting (toughness 0).
  1      . . . .                    24 of 48 squares are uncut.
  2 CCCCAAAABBBBDDDD                Cut: 6 squares
  3 CCCCAAAABBBBDDDD                Still wanted:
  4 EEEEFFFF . . . .                  2 rabbits, melting
  5 EEEEFFFF . . . .                  4 stars, tender or better
  6    . . . . . . .
  7      . . . . .
[week 1, Friday, 2h left | $6.00 | fresh 0 | scraps 0]

> square e4
     a b c d e f g h                This sheet is melting (toughness 0).
  1      . . . .                    20 of 48 squares are uncut.
  2 CCCCAAAABBBBDDDD                Cut: 7 squares
  3 CCCCAAAABBBBDDDD                Still wanted:
  4 EEEEFFFFGGGG . .                  2 rabbits, melting
  5 EEEEFFFFGGGG . .                  4 stars, tender or better
  6    . . . . . . .
  7      . . . . .
[week 1, Friday, 2h left | $6.00 | fresh 0 | scraps 0]

> square g4
     a b c d e f g h                This sheet is melting (toughness 0).
  1      . . . .                    16 of 48 squares are uncut.
  2 CCCCAAAABBBBDDDD                Cut: 8 squares
  3 CCCCAAAABBBBDDDD                Still wanted:
  4 EEEEFFFFGGGGHHHH                  2 rabbits, melting
  5 EEEEFFFFGGGGHHHH                  4 stars, tender or better
  6    . . . . . . .
  7      . . . . .
[week 1, Friday, 2h left | $6.00 | fresh 0 | scraps 0]

> bake
Out of the oven, melting (toughness 0): 8 squares.
You put 16 scraps in the bowl.
[week 1, Friday, 2h left | $6.00 | fresh 0 | scraps 16 at toughness 0]

> mix
You mix 48 squares of fresh dough.
[week 1, Friday, 1h left | $1.00 | fresh 48 | scraps 16 at toughness 0]

> blend
You hold back 4 scraps, so that Madame Odile will enjoy this sheet.
     a b c d e f g h i              This sheet is melting (toughness 2).
  1      . . . .                    60 of 60 squares are uncut.
  2    . . . . . . .                Still wanted:
  3  . . . . . . . .                  2 rabbits, melting
  4  . . . . . . . . .                4 stars, tender or better
  5  . . . . . . . . .
  6  . . . . . . . . .
  7    . . . . . . . .
  8      . . . . . .
[week 1, Friday, 0h left | $1.00 | fresh 0 | scraps 4 at toughness 0]

> rabbit c1
     a b c d e f g h i              This sheet is melting (toughness 2).
  1     AA .AA .                    52 of 60 squares are uncut.
  2    .AA .AA . . .                Cut: 1 rabbit
  3  . .AAAAAA . . .                Still wanted:
  4  . . .AA . . . . .                1 rabbit, melting
  5  . . . . . . . . .                4 stars, tender or better
  6  . . . . . . . . .
  7    . . . . . . . .
  8      . . . . . .
[week 1, Friday, 0h left | $1.00 | fresh 0 | scraps 4 at toughness 0]
