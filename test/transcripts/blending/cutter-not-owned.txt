# A plain blend passes over a regular whose cutter isn't owned.

$ scraps --seed 2
> buy star
= star-cutter
[week 1, Friday, 4h left | $15.00 | fresh 0 | scraps 0]

> mix
You mix 48 squares of fresh dough.
[week 1, Friday, 3h left | $10.00 | fresh 48 | scraps 0]

> roll 16
     a b c d e                      This sheet is melting (toughness 0).
  1    . . .                        16 of 16 squares are uncut.
  2  . . . . .                      Still wanted:
  3  . . . . .                        2 rabbits, melting
  4    . . .                          4 stars, tender or better
                                      4 squares, chewy or better
[week 1, Friday, 2h left | $10.00 | fresh 32 | scraps 0]

> bake
Nothing was cut, so the whole sheet goes in the bowl.
[week 1, Friday, 2h left | $10.00 | fresh 32 | scraps 16 at toughness 0]

> mix
You mix 48 squares of fresh dough.
[week 1, Friday, 1h left | $5.00 | fresh 80 | scraps 16 at toughness 0]

> blend
     a b c d e f g h i j            This sheet is tender (toughness 3).
  1            .                    64 of 64 squares are uncut.
  2      . . . . . .                Still wanted:
  3    . . . . . . . .                2 rabbits, melting
  4  . . . . . . . . . .              4 stars, tender or better
  5  . . . . . . . . . .              4 squares, chewy or better
  6  . . . . . . . . .
  7  . . . . . . . . .
  8  . . . . . . . .
  9      . . .
[week 1, Friday, 0h left | $5.00 | fresh 32 | scraps 0]
