# A file whose lifts go by place loads with the same cuts, each with a letter that it keeps.

+ seasons/old.stall
| Scraps and Sugar 1, seed 1
| mix
| roll
| apprentice
| lift a
| lift b
| check c2ce1101

$ scraps --seed 3
> load old
Welcome back to old (seed 1).
     a b c d e f g h                This sheet is melting (toughness 0).
  1      . .BBBB                    16 of 48 squares are uncut.
  2  . . . .BBBBDDDD                Cut: 8 squares
  3  . .EEEEFFFFDDDD                Still wanted:
  4 GGGGEEEEFFFFHHHH                  2 rabbits, melting
  5 GGGGIIIIJJJJHHHH                  4 stars, tender or better
  6    .IIIIJJJJ . .
  7      . . . . .
Of 48 squares mixed: 0 in cookies, 0 in the bowl, 0 in the trash, 48 still to use.
Orders for week 1 of 6:
  Madame Odile     2 rabbits, melting           $3.92 each  needs a cutter
  Reverend Pike    4 stars, tender or better    $2.04 each  needs a cutter
  The school       4 squares, chewy or better   $0.60 each  4 ready
Spare: 4 squares
[week 1, Friday, 2h left | $12.50 | fresh 0 | scraps 0]

> lift b
     a b c d e f g h                This sheet is melting (toughness 0).
  1      . . . .                    20 of 48 squares are uncut.
  2  . . . . . .DDDD                Cut: 7 squares
  3  . .EEEEFFFFDDDD                Still wanted:
  4 GGGGEEEEFFFFHHHH                  2 rabbits, melting
  5 GGGGIIIIJJJJHHHH                  4 stars, tender or better
  6    .IIIIJJJJ . .
  7      . . . . .
[week 1, Friday, 2h left | $12.50 | fresh 0 | scraps 0]

> lift e
     a b c d e f g h                This sheet is melting (toughness 0).
  1      . . . .                    24 of 48 squares are uncut.
  2  . . . . . .DDDD                Cut: 6 squares
  3  . . . .FFFFDDDD                Still wanted:
  4 GGGG . .FFFFHHHH                  2 rabbits, melting
  5 GGGGIIIIJJJJHHHH                  4 stars, tender or better
  6    .IIIIJJJJ . .
  7      . . . . .
[week 1, Friday, 2h left | $12.50 | fresh 0 | scraps 0]

> load old
Welcome back to old (seed 1).
     a b c d e f g h                This sheet is melting (toughness 0).
  1      . . . .                    24 of 48 squares are uncut.
  2  . . . . . .DDDD                Cut: 6 squares
  3  . . . .FFFFDDDD                Still wanted:
  4 GGGG . .FFFFHHHH                  2 rabbits, melting
  5 GGGGIIIIJJJJHHHH                  4 stars, tender or better
  6    .IIIIJJJJ . .
  7      . . . . .
Of 48 squares mixed: 0 in cookies, 0 in the bowl, 0 in the trash, 48 still to use.
Orders for week 1 of 6:
  Madame Odile     2 rabbits, melting           $3.92 each  needs a cutter
  Reverend Pike    4 stars, tender or better    $2.04 each  needs a cutter
  The school       4 squares, chewy or better   $0.60 each  4 ready
Spare: 2 squares
[week 1, Friday, 2h left | $12.50 | fresh 0 | scraps 0]

> quit
You hang up your apron with $12.50.
