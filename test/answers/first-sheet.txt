     a b c d e f g h                This sheet is melting (toughness 0).
  1      . . . .                    48 of 48 squares are uncut.
  2  . . . . . . . .                Still wanted:
  3  . . . . . . . .                  2 rabbits, melting
  4  . . . . . . . .                  4 stars, tender or better
  5  . . . . . . . .                  4 squares, chewy or better
  6    . . . . . . .
  7      . . . . .
