     a b                            This sheet is melting (toughness 0).
  1    .                            4 of 4 squares are uncut.
  2  . .                            Still wanted:
  3    .                              2 rabbits, melting
                                      4 stars, tender or better
                                      4 squares, chewy or better
