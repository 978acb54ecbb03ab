# A blend with amounts takes just those, and a blend that is refused says why.

$ scraps --seed 6
> buy rabbit
= rabbit-cutter
[week 1, Friday, 4h left | $11.00 | fresh 0 | scraps 0]

> blend
There aren't enough scraps in the bowl.

> mix
You mix 48 squares of fresh dough.
[week 1, Friday, 3h left | $6.00 | fresh 48 | scraps 0]

> roll 7
     a b c d                        This sheet is melting (toughness 0).
  1    .                            7 of 7 squares are uncut.
  2  . . . .                        Still wanted:
  3    . .                            2 rabbits, melting
                                      4 stars, tender or better
                                      4 squares, chewy or better
[week 1, Friday, 2h left | $6.00 | fresh 41 | scraps 0]

> bake
Nothing was cut, so the whole sheet goes in the bowl.
[week 1, Friday, 2h left | $6.00 | fresh 41 | scraps 7 at toughness 0]

> sleep
You wrap up the scraps and sleep. By morning they've dried out a little.
[week 1, Saturday, 3h left | $6.00 | fresh 41 | scraps 7 at toughness 3]

> blend 7 20
     a b c d e f g                  This sheet is tender (toughness 4).
  1      . .                        27 of 27 squares are uncut.
  2  . . . . . .                    Still wanted:
  3  . . . . . . .                    2 rabbits, melting
  4  . . . . . . .                    4 stars, tender or better
  5    . . . . .                      4 squares, chewy or better
[week 1, Saturday, 2h left | $6.00 | fresh 21 | scraps 0]

> blend
There's a sheet on the board. Bake it first.

> bake
Nothing was cut, so the whole sheet goes in the bowl.
[week 1, Saturday, 2h left | $6.00 | fresh 21 | scraps 27 at toughness 4]

> blend 27
     a b c d e f g h i              This sheet is tender (toughness 8).
  1          . . .                  48 of 48 squares are uncut.
  2      . . . . . . .              Still wanted:
  3    . . . . . . . .                2 rabbits, melting
  4  . . . . . . . . .                4 stars, tender or better
  5  . . . . . . . . .                4 squares, chewy or better
  6    . . . . . . .
  7      . . . . .
[week 1, Saturday, 1h left | $6.00 | fresh 0 | scraps 0]

> bake
Nothing was cut, so the whole sheet goes in the bowl.
[week 1, Saturday, 1h left | $6.00 | fresh 0 | scraps 48 at toughness 8]

> blend
There isn't enough fresh dough. Mix a batch first.
