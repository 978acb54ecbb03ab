     a b c d e f g h                This sheet is melting (toughness 0).
  1      . . . .                    40 of 48 squares are uncut.
  2  . .AAAA . . . .                Cut: 2 squares
  3  . .AAAA . . . .                Still wanted:
  4 CCCC . . . . . .                  2 rabbits, melting
  5 CCCC . . . . . .                  4 stars, tender or better
  6    . . . . . . .                  2 squares, chewy or better
  7      . . . . .
