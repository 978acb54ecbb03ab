# A plain blend moves on to the next regular who can be pleased.

$ scraps --seed 5
> buy star
= star-cutter
[week 1, Friday, 4h left | $15.00 | fresh 0 | scraps 0]

> buy rabbit
= rabbit-cutter
[week 1, Friday, 4h left | $6.00 | fresh 0 | scraps 0]

> mix
You mix 48 squares of fresh dough.
[week 1, Friday, 3h left | $1.00 | fresh 48 | scraps 0]

> roll 23
     a b c d e f                    This sheet is melting (toughness 0).
  1      . .                        23 of 23 squares are uncut.
  2  . . . . . .                    Still wanted:
  3  . . . . . .                      2 rabbits, melting
  4    . . . . .                      4 stars, tender or better
  5      . . . .                      4 squares, chewy or better
[week 1, Friday, 2h left | $1.00 | fresh 25 | scraps 0]

> bake
Nothing was cut, so the whole sheet goes in the bowl.
[week 1, Friday, 2h left | $1.00 | fresh 25 | scraps 23 at toughness 0]

> reroll
     a b c d e f g                  This sheet is chewy (toughness 10).
  1    . . . . .                    23 of 23 squares are uncut.
  2  . . . . . . .                  Still wanted:
  3    . . . . . .                    2 rabbits, melting
  4    . . . . .                      4 stars, tender or better
                                      4 squares, chewy or better
[week 1, Friday, 1h left | $1.00 | fresh 25 | scraps 0]

> bake
Nothing was cut, so the whole sheet goes in the bowl.
[week 1, Friday, 1h left | $1.00 | fresh 25 | scraps 23 at toughness 10]

> blend
You hold back 3 scraps, so that Reverend Pike will enjoy this sheet.
     a b c d e f g h i              This sheet is tender (toughness 9).
  1    . . . . .                    45 of 45 squares are uncut.
  2  . . . . . . . .                Still wanted:
  3  . . . . . . . .                  2 rabbits, melting
  4  . . . . . . . . .                4 stars, tender or better
  5  . . . . . . . . .                4 squares, chewy or better
  6      . . . . . .
[week 1, Friday, 0h left | $1.00 | fresh 0 | scraps 3 at toughness 10]
