     a b c d e f g h                This sheet is melting (toughness 0).
  1      . . . .                    44 of 48 squares are uncut.
  2  . .AAAA . . . .                Cut: 1 square
  3  . .AAAA . . . .                Still wanted:
  4  . . . . . . . .                  2 rabbits, melting
  5  . . . . . . . .                  4 stars, tender or better
  6    . . . . . . .                  3 squares, chewy or better
  7      . . . . .
