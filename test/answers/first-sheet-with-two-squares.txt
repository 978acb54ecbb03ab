     a b c d e f g h                This sheet is melting (toughness 0).
  1      . . . .                    40 of 48 squares are uncut.
  2  . .AAAABBBB . .                Cut: 2 squares
  3  . .AAAABBBB . .                Still wanted:
  4  . . . . . . . .                  2 rabbits, melting
  5  . . . . . . . .                  4 stars, tender or better
  6    . . . . . . .                  2 squares, chewy or better
  7      . . . . .
