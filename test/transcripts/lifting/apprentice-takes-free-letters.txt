# The apprentice's cuts take the free letters.

$ scraps --seed 1
> buy star
= star-cutter
[week 1, Friday, 4h left | $15.00 | fresh 0 | scraps 0]

> mix
You mix 48 squares of fresh dough.
[week 1, Friday, 3h left | $10.00 | fresh 48 | scraps 0]

> roll
= first-sheet
[week 1, Friday, 2h left | $10.00 | fresh 0 | scraps 0]

> fill square
= first-sheet-filled
[week 1, Friday, 2h left | $7.50 | fresh 0 | scraps 0]

> lift e
     a b c d e f g h                This sheet is melting (toughness 0).
  1     AAAABBBB                    12 of 48 squares are uncut.
  2 CCCCAAAABBBBDDDD                Cut: 9 squares
  3 CCCC . .FFFFDDDD                Still wanted:
  4 GGGG . .FFFFHHHH                  2 rabbits, melting
  5 GGGGIIIIJJJJHHHH                  4 stars, tender or better
  6    .IIIIJJJJ . .
  7      . . . . .
[week 1, Friday, 2h left | $7.50 | fresh 0 | scraps 0]

> lift B
     a b c d e f g h                This sheet is melting (toughness 0).
  1     AAAA . .                    16 of 48 squares are uncut.
  2 CCCCAAAA . .DDDD                Cut: 8 squares
  3 CCCC . .FFFFDDDD                Still wanted:
  4 GGGG . .FFFFHHHH                  2 rabbits, melting
  5 GGGGIIIIJJJJHHHH                  4 stars, tender or better
  6    .IIIIJJJJ . .
  7      . . . . .
[week 1, Friday, 2h left | $7.50 | fresh 0 | scraps 0]

> lift i
     a b c d e f g h                This sheet is melting (toughness 0).
  1     AAAA . .                    20 of 48 squares are uncut.
  2 CCCCAAAA . .DDDD                Cut: 7 squares
  3 CCCC . .FFFFDDDD                Still wanted:
  4 GGGG . .FFFFHHHH                  2 rabbits, melting
  5 GGGG . .JJJJHHHH                  4 stars, tender or better
  6    . . .JJJJ . .
  7      . . . . .
[week 1, Friday, 2h left | $7.50 | fresh 0 | scraps 0]

> lift f
     a b c d e f g h                This sheet is melting (toughness 0).
  1     AAAA . .                    24 of 48 squares are uncut.
  2 CCCCAAAA . .DDDD                Cut: 6 squares
  3 CCCC . . . .DDDD                Still wanted:
  4 GGGG . . . .HHHH                  2 rabbits, melting
  5 GGGG . .JJJJHHHH                  4 stars, tender or better
  6    . . .JJJJ . .
  7      . . . . .
[week 1, Friday, 2h left | $7.50 | fresh 0 | scraps 0]

> fill
Your apprentice squeezes in 2 stars, for $0.50.
     a b c d e f g h                This sheet is melting (toughness 0).
  1     AAAA . .                    12 of 48 squares are uncut.
  2 CCCCAAAABB .DDDD                Cut: 6 squares, 2 stars
  3 CCCC .BBBBBBDDDD                Still wanted:
  4 GGGG .BB .BBHHHH                  2 rabbits, melting
  5 GGGGEEEEJJJJHHHH                  2 stars, tender or better
  6   EEEE .JJJJ . .
  7     EEEE . . .
[week 1, Friday, 2h left | $7.00 | fresh 0 | scraps 0]

> undo
     a b c d e f g h                This sheet is melting (toughness 0).
  1     AAAA . .                    18 of 48 squares are uncut.
  2 CCCCAAAABB .DDDD                Cut: 6 squares, 1 star
  3 CCCC .BBBBBBDDDD                Still wanted:
  4 GGGG .BB .BBHHHH                  2 rabbits, melting
  5 GGGG . .JJJJHHHH                  3 stars, tender or better
  6    . . .JJJJ . .
  7      . . . . .
[week 1, Friday, 2h left | $7.00 | fresh 0 | scraps 0]

> bake
Out of the oven, melting (toughness 0): 6 squares, 1 star.
You put 18 scraps in the bowl.
[week 1, Friday, 2h left | $7.00 | fresh 0 | scraps 18 at toughness 0]

> reroll
     a b c d e                      This sheet is chewy (toughness 10).
  1    . . .                        18 of 18 squares are uncut.
  2  . . . . .                      Still wanted:
  3  . . . . .                        2 rabbits, melting
  4  . . . . .                        3 stars, tender or better
[week 1, Friday, 1h left | $7.00 | fresh 0 | scraps 0]

> fill
Your apprentice squeezes in 1 square, 1 star, for $0.50.
     a b c d e                      This sheet is chewy (toughness 10).
  1   AA . .                        8 of 18 squares are uncut.
  2 AAAAAABBBB                      Cut: 1 square, 1 star
  3 AA .AABBBB                      Still wanted:
  4  . . . . .                        2 rabbits, melting
                                      3 stars, tender or better
[week 1, Friday, 1h left | $6.50 | fresh 0 | scraps 0]
