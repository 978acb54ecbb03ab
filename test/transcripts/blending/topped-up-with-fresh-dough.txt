# Scraps that are held back make room for fresh dough, and keep their toughness.

$ scraps --seed 3
> buy rabbit
= rabbit-cutter
[week 1, Friday, 4h left | $11.00 | fresh 0 | scraps 0]

> mix
You mix 48 squares of fresh dough.
[week 1, Friday, 3h left | $6.00 | fresh 48 | scraps 0]

> roll
     a b c d e f g h i              This sheet is melting (toughness 0).
  1        . . . . .                48 of 48 squares are uncut.
  2      . . . . . . .              Still wanted:
  3    . . . . . . . .                2 rabbits, melting
  4  . . . . . . . . .                4 stars, tender or better
  5  . . . . . . . .                  4 squares, chewy or better
  6    . . . . . .
  7    . . . . .
[week 1, Friday, 2h left | $6.00 | fresh 0 | scraps 0]

> bake
Nothing was cut, so the whole sheet goes in the bowl.
[week 1, Friday, 2h left | $6.00 | fresh 0 | scraps 48 at toughness 0]

> mix
You mix 48 squares of fresh dough.
[week 1, Friday, 1h left | $1.00 | fresh 48 | scraps 48 at toughness 0]

> mix
You mix 48 squares of fresh dough. The miller puts it on your tab.
[week 1, Friday, 0h left | -$4.00 | fresh 96 | scraps 48 at toughness 0]

> sleep
You wrap up the scraps and sleep. By morning they've dried out a little.
[week 1, Saturday, 3h left | -$4.00 | fresh 96 | scraps 48 at toughness 3]

> blend
You hold back 7 scraps, so that Madame Odile will enjoy this sheet.
     a b c d e f g h i j k          This sheet is melting (toughness 2).
  1        . . .                    64 of 64 squares are uncut.
  2    . . . . . . .                Still wanted:
  3  . . . . . . . . . .              2 rabbits, melting
  4  . . . . . . . . . . .            4 stars, tender or better
  5    . . . . . . . . . .            4 squares, chewy or better
  6    . . . . . . . . . .
  7      . . . . . . . .
  8          . . . . .
[week 1, Saturday, 2h left | -$4.00 | fresh 41 | scraps 39 at toughness 3]

> look
     a b c d e f g h i j k          This sheet is melting (toughness 2).
  1        . . .                    64 of 64 squares are uncut.
  2    . . . . . . .                Still wanted:
  3  . . . . . . . . . .              2 rabbits, melting
  4  . . . . . . . . . . .            4 stars, tender or better
  5    . . . . . . . . . .            4 squares, chewy or better
  6    . . . . . . . . . .
  7      . . . . . . . .
  8          . . . . .
Of 144 squares mixed: 0 in cookies, 39 in the bowl, 0 in the trash, 105 still to use.
[week 1, Saturday, 2h left | -$4.00 | fresh 41 | scraps 39 at toughness 3]
