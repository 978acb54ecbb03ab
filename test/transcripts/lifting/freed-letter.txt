# A letter that's gone can't be lifted, and goes to the next cut.

$ scraps --seed 1
> mix
You mix 48 squares of fresh dough.
[week 1, Friday, 3h left | $15.00 | fresh 48 | scraps 0]

> roll
= first-sheet
[week 1, Friday, 2h left | $15.00 | fresh 0 | scraps 0]

> square c2
= first-sheet-with-one-square
[week 1, Friday, 2h left | $15.00 | fresh 0 | scraps 0]

> square e2
= first-sheet-with-two-squares
[week 1, Friday, 2h left | $15.00 | fresh 0 | scraps 0]

> square a4
     a b c d e f g h                This sheet is melting (toughness 0).
  1      . . . .                    36 of 48 squares are uncut.
  2  . .AAAABBBB . .                Cut: 3 squares
  3  . .AAAABBBB . .                Still wanted:
  4 CCCC . . . . . .                  2 rabbits, melting
  5 CCCC . . . . . .                  4 stars, tender or better
  6    . . . . . . .                  1 square, chewy or better
  7      . . . . .
[week 1, Friday, 2h left | $15.00 | fresh 0 | scraps 0]

> lift b
= first-sheet-with-squares-a-and-c
[week 1, Friday, 2h left | $15.00 | fresh 0 | scraps 0]

> lift b
There's no such cut to lift.

> square e4
     a b c d e f g h                This sheet is melting (toughness 0).
  1      . . . .                    36 of 48 squares are uncut.
  2  . .AAAA . . . .                Cut: 3 squares
  3  . .AAAA . . . .                Still wanted:
  4 CCCC . .BBBB . .                  2 rabbits, melting
  5 CCCC . .BBBB . .                  4 stars, tender or better
  6    . . . . . . .                  1 square, chewy or better
  7      . . . . .
[week 1, Friday, 2h left | $15.00 | fresh 0 | scraps 0]

> undo
= first-sheet-with-squares-a-and-c
[week 1, Friday, 2h left | $15.00 | fresh 0 | scraps 0]

> undo
= first-sheet-with-one-square
[week 1, Friday, 2h left | $15.00 | fresh 0 | scraps 0]

> lift a
= first-sheet
[week 1, Friday, 2h left | $15.00 | fresh 0 | scraps 0]

> lift
There's no such cut to lift.
