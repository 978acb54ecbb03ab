     a b c d e f g h                This sheet is melting (toughness 0).
  1      . .BBBB                    12 of 48 squares are uncut.
  2 CCCC . .BBBBDDDD                Cut: 9 squares
  3 CCCCEEEEFFFFDDDD                Still wanted:
  4 GGGGEEEEFFFFHHHH                  2 rabbits, melting
  5 GGGGIIIIJJJJHHHH                  4 stars, tender or better
  6    .IIIIJJJJ . .
  7      . . . . .
