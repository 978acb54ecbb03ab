# Scraps are held back down to a sheet of 32 squares.

$ scraps --seed 4
> buy rabbit
= rabbit-cutter
[week 1, Friday, 4h left | $11.00 | fresh 0 | scraps 0]

> mix
You mix 48 squares of fresh dough.
[week 1, Friday, 3h left | $6.00 | fresh 48 | scraps 0]

> roll 22
     a b c d e f                    This sheet is melting (toughness 0).
  1    . . . .                      22 of 22 squares are uncut.
  2    . . . . .                    Still wanted:
  3  . . . . . .                      2 rabbits, melting
  4    . . . . .                      4 stars, tender or better
  5      . .                          4 squares, chewy or better
[week 1, Friday, 2h left | $6.00 | fresh 26 | scraps 0]

> bake
Nothing was cut, so the whole sheet goes in the bowl.
[week 1, Friday, 2h left | $6.00 | fresh 26 | scraps 22 at toughness 0]

> blend
You hold back 16 scraps, so that Madame Odile will enjoy this sheet.
     a b c d e f g                  This sheet is melting (toughness 2).
  1      . . . .                    32 of 32 squares are uncut.
  2  . . . . . . .                  Still wanted:
  3  . . . . . . .                    2 rabbits, melting
  4  . . . . . . .                    4 stars, tender or better
  5  . . . . . .                      4 squares, chewy or better
  6      .
[week 1, Friday, 1h left | $6.00 | fresh 0 | scraps 16 at toughness 0]

> bake
Nothing was cut, so the whole sheet goes in the bowl.
[week 1, Friday, 1h left | $6.00 | fresh 0 | scraps 48 at toughness 2]

> blend
There isn't enough fresh dough. Mix a batch first.
