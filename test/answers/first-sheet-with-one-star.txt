     a b c d e f g h                This sheet is melting (toughness 0).
  1      . . . .                    42 of 48 squares are uncut.
  2  . . .AA . . . .                Cut: 1 star
  3  . .AAAAAA . . .                Still wanted:
  4  . .AA .AA . . .                  2 rabbits, melting
  5  . . . . . . . .                  3 stars, tender or better
  6    . . . . . . .                  4 squares, chewy or better
  7      . . . . .
