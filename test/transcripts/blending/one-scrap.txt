# One scrap is held back.

$ scraps --seed 7
> buy rabbit
= rabbit-cutter
[week 1, Friday, 4h left | $11.00 | fresh 0 | scraps 0]

> mix
You mix 48 squares of fresh dough.
[week 1, Friday, 3h left | $6.00 | fresh 48 | scraps 0]

> roll 10
     a b c d                        This sheet is melting (toughness 0).
  1  . . .                          10 of 10 squares are uncut.
  2  . . . .                        Still wanted:
  3    . . .                          2 rabbits, melting
                                      4 stars, tender or better
                                      4 squares, chewy or better
[week 1, Friday, 2h left | $6.00 | fresh 38 | scraps 0]

> bake
Nothing was cut, so the whole sheet goes in the bowl.
[week 1, Friday, 2h left | $6.00 | fresh 38 | scraps 10 at toughness 0]

> blend
You hold back 1 scrap, so that Madame Odile will enjoy this sheet.
     a b c d e f g h i              This sheet is melting (toughness 2).
  1      . . .                      47 of 47 squares are uncut.
  2  . . . . . . .                  Still wanted:
  3  . . . . . . . .                  2 rabbits, melting
  4  . . . . . . . .                  4 stars, tender or better
  5  . . . . . . . . .                4 squares, chewy or better
  6    . . . . . . .
  7        . . . . .
[week 1, Friday, 1h left | $6.00 | fresh 0 | scraps 1 at toughness 0]
