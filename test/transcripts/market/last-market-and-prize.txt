# The sixth market serves all seven regulars, awards a prize and ends the game.

+ seasons/ann.stall
| Scraps and Sugar 2, seed 3
| buy rabbit
| buy star
| mix
| roll
| apprentice
| bake
| mix
| blend
| apprentice
| bake
| sleep
| mix
| blend
| apprentice
| bake
| reroll
| apprentice
| bake
| market
| buy moon
| mix
| roll
| apprentice
| bake
| mix
| blend
| apprentice
| bake
| sleep
| mix
| blend
| apprentice
| bake
| reroll
| apprentice
| bake
| market
| mix
| roll
| apprentice
| bake
| mix
| blend 12
| apprentice
| bake
| sleep
| mix
| blend
| apprentice
| bake
| reroll
| apprentice
| bake
| market
| buy swan
| mix
| roll
| apprentice
| bake
| mix
| blend
| apprentice
| bake
| sleep
| mix
| blend 7
| apprentice
| bake
| reroll
| apprentice
| bake
| market
| mix
| roll
| apprentice
| bake
| mix
| blend 12
| apprentice
| bake
| sleep
| mix
| blend
| apprentice
| bake
| reroll
| apprentice
| bake
| market
| mix
| roll
| apprentice
| bake
| mix
| blend 12
| apprentice
| bake
| sleep
| mix
| blend 7
| apprentice
| bake
| reroll
| apprentice
| bake
| check b0d7bddc

$ scraps --seed 1
> seasons
ann: week 6, Saturday, $106.94
[week 1, Friday, 4h left | $20.00 | fresh 0 | scraps 0]

> load ann
Welcome back to ann (seed 3).
The board is empty.
Of 864 squares mixed: 815 in cookies, 9 in the bowl, 40 in the trash.
Orders for week 6 of 6:
  Madame Odile     5 swans, melting             $5.32 each  5 ready
  The Grand Hotel  4 swans, melting             $5.32 each  4 ready
  Reverend Pike    5 swans, tender or better    $4.56 each  3 ready
  Nurse Adeyemi    2 stars, tender or better    $2.04 each  0 ready
  The school       4 stars, chewy or better     $1.70 each  3 ready
  Wren and Robin   4 squares, chewy or better   $0.60 each  4 ready
  Old Tam          1 star, however tough        $1.36 each  0 ready
Spare: 1 moon
[week 6, Saturday, 0h left | $106.94 | fresh 0 | scraps 9 at toughness 14]

> market
MARKET DAY
  Madame Odile     5 of 5 swans    $26.60  delighted
      "Almost as good as Paris."
  The Grand Hotel  4 of 4 swans    $21.28  delighted
      "Our guests have been hiding them in their napkins."
  Reverend Pike    3 of 5 swans    $13.68  content
      "Loaves and fishes it is, then."
  Nurse Adeyemi    0 of 2 stars     $0.00  let down
      "Somebody on my ward is going without."
  The school       3 of 4 stars     $5.10  content
      "Well, it's one way to teach subtraction."
  Wren and Robin   4 of 4 squares   $2.40  delighted
      "Exactly the same, so there's nothing to fight about!"
  Old Tam          0 of 1 star      $0.00  let down
      "Tea's too wet without one."
  Passers-by       1 cookie         $0.55
You take $69.61, and now have $176.55.
You throw out 9 squares of leftover dough.
Of 864 squares mixed: 815 in cookies, 0 in the bowl, 49 in the trash.

THE SEASON IS OVER
You finish with $176.55.
The market awards you the Silver Sieve!
Another $23.45 would have won the Golden Rolling Pin.
To play this season again, use --seed 3.

> look
