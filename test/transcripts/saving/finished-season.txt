# A finished season is listed, and can't be loaded or replaced.

$ scraps --seed 1
> save idle
Saved as idle (seed 1). Every move is kept from now on.
[week 1, Friday, 4h left | $20.00 | fresh 0 | scraps 0]

> sleep
You sleep, and dream of rabbits.
[week 1, Saturday, 3h left | $20.00 | fresh 0 | scraps 0]

> market
MARKET DAY
  Madame Odile     0 of 2 rabbits   $0.00  let down, and cuts back to 1
      "And what am I to put on the other plates?"
  Reverend Pike    0 of 4 stars     $0.00  let down, and cuts back to 2
      "Loaves and fishes it is, then."
  The school       0 of 4 squares   $0.00  let down, and cuts back to 2
      "Well, it's one way to teach subtraction."
You take $0.00, and now have $20.00.
Of 0 squares mixed: 0 in cookies, 0 in the bowl, 0 in the trash.

Orders for week 2 of 6:
  Madame Odile     1 rabbit, melting            $3.92 each  needs a cutter
  Reverend Pike    2 stars, tender or better    $2.04 each  needs a cutter
  The school       2 squares, chewy or better   $0.60 each  0 ready
[week 2, Friday, 4h left | $20.00 | fresh 0 | scraps 0]

> sleep
You sleep, and dream of rabbits.
[week 2, Saturday, 3h left | $20.00 | fresh 0 | scraps 0]

> market
MARKET DAY
  Madame Odile     0 of 1 rabbit    $0.00  let down, and won't be back
      "And what am I to put on the other plates?"
  Reverend Pike    0 of 2 stars     $0.00  let down, and cuts back to 1
      "Loaves and fishes it is, then."
  The school       0 of 2 squares   $0.00  let down, and cuts back to 1
      "Well, it's one way to teach subtraction."
You take $0.00, and now have $20.00.
Of 0 squares mixed: 0 in cookies, 0 in the bowl, 0 in the trash.

Word gets around. You have a new regular: Wren and Robin.
Orders for week 3 of 6:
  Reverend Pike    1 star, tender or better     $2.04 each  needs a cutter
  The school       1 square, chewy or better    $0.60 each  0 ready
  Wren and Robin   2 stars, chewy or better     $1.70 each  needs a cutter
[week 3, Friday, 4h left | $20.00 | fresh 0 | scraps 0]

> sleep
You sleep, and dream of rabbits.
[week 3, Saturday, 3h left | $20.00 | fresh 0 | scraps 0]

> market
MARKET DAY
  Reverend Pike    0 of 1 star      $0.00  let down, and won't be back
      "Loaves and fishes it is, then."
  The school       0 of 1 square    $0.00  let down, and won't be back
      "Well, it's one way to teach subtraction."
  Wren and Robin   0 of 2 stars     $0.00  let down, and cuts back to 1
      "But we saved up!"
You take $0.00, and now have $20.00.
Of 0 squares mixed: 0 in cookies, 0 in the bowl, 0 in the trash.

Word gets around. You have a new regular: Nurse Adeyemi.
Orders for week 4 of 6:
  Nurse Adeyemi    2 squares, tender or better  $0.72 each  0 ready
  Wren and Robin   1 star, chewy or better      $1.70 each  needs a cutter
[week 4, Friday, 4h left | $20.00 | fresh 0 | scraps 0]

> sleep
You sleep, and dream of rabbits.
[week 4, Saturday, 3h left | $20.00 | fresh 0 | scraps 0]

> market
MARKET DAY
  Nurse Adeyemi    0 of 2 squares   $0.00  let down, and cuts back to 1
      "Somebody on my ward is going without."
  Wren and Robin   0 of 1 star      $0.00  let down, and won't be back
      "But we saved up!"
You take $0.00, and now have $20.00.
Of 0 squares mixed: 0 in cookies, 0 in the bowl, 0 in the trash.

Word gets around. You have a new regular: The Grand Hotel.
Orders for week 5 of 6:
  The Grand Hotel  4 moons, melting             $1.54 each  needs a cutter
  Nurse Adeyemi    1 square, tender or better   $0.72 each  0 ready
[week 5, Friday, 4h left | $20.00 | fresh 0 | scraps 0]

> sleep
You sleep, and dream of rabbits.
[week 5, Saturday, 3h left | $20.00 | fresh 0 | scraps 0]

> market
MARKET DAY
  The Grand Hotel  0 of 4 moons     $0.00  let down, and cuts back to 2
      "We shall have to tell the guests it's a diet."
  Nurse Adeyemi    0 of 1 square    $0.00  let down, and won't be back
      "Somebody on my ward is going without."
You take $0.00, and now have $20.00.
Of 0 squares mixed: 0 in cookies, 0 in the bowl, 0 in the trash.

Word gets around. You have a new regular: Old Tam.
Orders for week 6 of 6:
  The Grand Hotel  2 moons, melting             $1.54 each  needs a cutter
  Old Tam          2 rabbits, however tough     $2.24 each  needs a cutter
[week 6, Friday, 4h left | $20.00 | fresh 0 | scraps 0]

> sleep
You sleep, and dream of rabbits.
[week 6, Saturday, 3h left | $20.00 | fresh 0 | scraps 0]

> market
MARKET DAY
  The Grand Hotel  0 of 2 moons     $0.00  let down
      "We shall have to tell the guests it's a diet."
  Old Tam          0 of 2 rabbits   $0.00  let down
      "Tea's too wet without one."
You take $0.00, and now have $20.00.
Of 0 squares mixed: 0 in cookies, 0 in the bowl, 0 in the trash.

THE SEASON IS OVER
You finish with $20.00.
Another $80.00 would have won the Bronze Spoon.
To play this season again, use --seed 1.

$ scraps --seed 2
> seasons
idle: finished with $20.00
[week 1, Friday, 4h left | $20.00 | fresh 0 | scraps 0]

> load idle
That season finished with $20.00.

> save idle
There's already a season called idle.

> quit
You hang up your apron with $20.00.
