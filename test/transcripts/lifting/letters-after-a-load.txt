# A loaded season shows the letters that it had.

$ scraps --seed 1
> mix
You mix 48 squares of fresh dough.
[week 1, Friday, 3h left | $15.00 | fresh 48 | scraps 0]

> roll
= first-sheet
[week 1, Friday, 2h left | $15.00 | fresh 0 | scraps 0]

> fill
= first-sheet-filled
[week 1, Friday, 2h left | $12.50 | fresh 0 | scraps 0]

> lift a
= first-sheet-filled-less-a
[week 1, Friday, 2h left | $12.50 | fresh 0 | scraps 0]

> save ann
Saved as ann (seed 1). Every move is kept from now on.
[week 1, Friday, 2h left | $12.50 | fresh 0 | scraps 0]

> lift c
= first-sheet-filled-less-a-and-c
[week 1, Friday, 2h left | $12.50 | fresh 0 | scraps 0]

> square c1
     a b c d e f g h                This sheet is melting (toughness 0).
  1     AAAABBBB                    12 of 48 squares are uncut.
  2  . .AAAABBBBDDDD                Cut: 9 squares
  3  . .EEEEFFFFDDDD                Still wanted:
  4 GGGGEEEEFFFFHHHH                  2 rabbits, melting
  5 GGGGIIIIJJJJHHHH                  4 stars, tender or better
  6    .IIIIJJJJ . .
  7      . . . . .
[week 1, Friday, 2h left | $12.50 | fresh 0 | scraps 0]

> quit
You hang up your apron with $12.50.

$ scraps --seed 2
> load ann
Welcome back to ann (seed 1).
     a b c d e f g h                This sheet is melting (toughness 0).
  1     AAAABBBB                    12 of 48 squares are uncut.
  2  . .AAAABBBBDDDD                Cut: 9 squares
  3  . .EEEEFFFFDDDD                Still wanted:
  4 GGGGEEEEFFFFHHHH                  2 rabbits, melting
  5 GGGGIIIIJJJJHHHH                  4 stars, tender or better
  6    .IIIIJJJJ . .
  7      . . . . .
Of 48 squares mixed: 0 in cookies, 0 in the bowl, 0 in the trash, 48 still to use.
Orders for week 1 of 6:
  Madame Odile     2 rabbits, melting           $3.92 each  needs a cutter
  Reverend Pike    4 stars, tender or better    $2.04 each  needs a cutter
  The school       4 squares, chewy or better   $0.60 each  4 ready
Spare: 5 squares
[week 1, Friday, 2h left | $12.50 | fresh 0 | scraps 0]

> lift c
There's no such cut to lift.

> undo
= first-sheet-filled-less-a-and-c
[week 1, Friday, 2h left | $12.50 | fresh 0 | scraps 0]

> lift d
     a b c d e f g h                This sheet is melting (toughness 0).
  1      . .BBBB                    20 of 48 squares are uncut.
  2  . . . .BBBB . .                Cut: 7 squares
  3  . .EEEEFFFF . .                Still wanted:
  4 GGGGEEEEFFFFHHHH                  2 rabbits, melting
  5 GGGGIIIIJJJJHHHH                  4 stars, tender or better
  6    .IIIIJJJJ . .
  7      . . . . .
[week 1, Friday, 2h left | $12.50 | fresh 0 | scraps 0]

> quit
You hang up your apron with $12.50.
