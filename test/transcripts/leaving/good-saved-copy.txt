# Neither load nor quit warns while the saved copy is good.

$ scraps --seed 1
> save bob
Saved as bob (seed 1). Every move is kept from now on.
[week 1, Friday, 4h left | $20.00 | fresh 0 | scraps 0]

> save ann
Saved as ann (seed 1). Every move is kept from now on.
[week 1, Friday, 4h left | $20.00 | fresh 0 | scraps 0]

> mix
You mix 48 squares of fresh dough.
[week 1, Friday, 3h left | $15.00 | fresh 48 | scraps 0]

> load bob
Welcome back to bob (seed 1).
The board is empty.
Of 0 squares mixed: 0 in cookies, 0 in the bowl, 0 in the trash.
Orders for week 1 of 6:
  Madame Odile     2 rabbits, melting           $3.92 each  needs a cutter
  Reverend Pike    4 stars, tender or better    $2.04 each  needs a cutter
  The school       4 squares, chewy or better   $0.60 each  0 ready
[week 1, Friday, 4h left | $20.00 | fresh 0 | scraps 0]

> load ann
Welcome back to ann (seed 1).
The board is empty.
Of 48 squares mixed: 0 in cookies, 0 in the bowl, 0 in the trash, 48 still to use.
Orders for week 1 of 6:
  Madame Odile     2 rabbits, melting           $3.92 each  needs a cutter
  Reverend Pike    4 stars, tender or better    $2.04 each  needs a cutter
  The school       4 squares, chewy or better   $0.60 each  0 ready
[week 1, Friday, 3h left | $15.00 | fresh 48 | scraps 0]

> quit
You hang up your apron with $15.00.
