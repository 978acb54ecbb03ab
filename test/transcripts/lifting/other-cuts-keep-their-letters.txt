# The other cuts keep their letters after a lift.

$ scraps --seed 1
> mix
You mix 48 squares of fresh dough.
[week 1, Friday, 3h left | $15.00 | fresh 48 | scraps 0]

> roll
= first-sheet
[week 1, Friday, 2h left | $15.00 | fresh 0 | scraps 0]

> fill
= first-sheet-filled
[week 1, Friday, 2h left | $12.50 | fresh 0 | scraps 0]

> lift a
= first-sheet-filled-less-a
[week 1, Friday, 2h left | $12.50 | fresh 0 | scraps 0]

> lift b
     a b c d e f g h                This sheet is melting (toughness 0).
  1      . . . .                    16 of 48 squares are uncut.
  2 CCCC . . . .DDDD                Cut: 8 squares
  3 CCCCEEEEFFFFDDDD                Still wanted:
  4 GGGGEEEEFFFFHHHH                  2 rabbits, melting
  5 GGGGIIIIJJJJHHHH                  4 stars, tender or better
  6    .IIIIJJJJ . .
  7      . . . . .
[week 1, Friday, 2h left | $12.50 | fresh 0 | scraps 0]

> undo
     a b c d e f g h                This sheet is melting (toughness 0).
  1      . . . .                    20 of 48 squares are uncut.
  2 CCCC . . . .DDDD                Cut: 7 squares
  3 CCCCEEEEFFFFDDDD                Still wanted:
  4 GGGGEEEEFFFFHHHH                  2 rabbits, melting
  5 GGGGIIII . .HHHH                  4 stars, tender or better
  6    .IIII . . . .
  7      . . . . .
[week 1, Friday, 2h left | $12.50 | fresh 0 | scraps 0]
