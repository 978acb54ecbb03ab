SCRAPS AND SUGAR

You have a cookie stall, a square cutter and $20.00. Awkward shapes sell best,
but they leave the most scraps, and scraps get tougher each time they're rolled.
You bake on Friday and Saturday morning, and then it's off to market.
End the 6 weeks with $200.00 to win the Golden Rolling Pin.

To begin, type these one at a time: buy star, mix, roll, star d2, fill, bake.
Type help for the rest.
Type save NAME to keep your season, and load NAME to come back to it.

Orders for week 1 of 6:
  Madame Odile     2 rabbits, melting           $3.92 each  needs a cutter
  Reverend Pike    4 stars, tender or better    $2.04 each  needs a cutter
  The school       4 squares, chewy or better   $0.60 each  0 ready
[week 1, Friday, 4h left | $20.00 | fresh 0 | scraps 0]
