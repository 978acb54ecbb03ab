Welcome back to ann (seed 1).
     a b c d e                      This sheet is chewy (toughness 13).
  1      . .                        20 of 20 squares are uncut.
  2  . . . . .                      Still wanted:
  3  . . . . .                        2 rabbits, melting
  4  . . . . .                        3 squares, chewy or better
  5    . . .
Of 48 squares mixed: 28 in cookies, 0 in the bowl, 0 in the trash, 20 still to use.
Orders for week 1 of 6:
  Madame Odile     2 rabbits, melting           $3.92 each  needs a cutter
  Reverend Pike    4 stars, tender or better    $2.04 each  4 ready
  The school       4 squares, chewy or better   $0.60 each  1 ready
