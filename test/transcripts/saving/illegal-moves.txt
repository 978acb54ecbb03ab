# A right checksum does not save a file with an illegal move. The same lifts are illegal by place,
# and legal by letter.

+ seasons/cheat.stall
| Scraps and Sugar 2, seed 1
| mix
| roll
| stamp square c2 up
| stamp square c2 up
| check 6f8ef684

+ seasons/old.stall
| Scraps and Sugar 1, seed 1
| mix
| roll
| stamp square c2 up
| stamp square e2 up
| lift a
| lift b
| check a7137ef6

+ seasons/new.stall
| Scraps and Sugar 2, seed 1
| mix
| roll
| stamp square c2 up
| stamp square e2 up
| lift a
| lift b
| check 12281b8f

$ scraps --seed 1
> seasons
cheat: can't be read
new: week 1, Friday, $15.00
old: can't be read
[week 1, Friday, 4h left | $20.00 | fresh 0 | scraps 0]

> load cheat
The season called cheat can't be read.

> load old
The season called old can't be read.

> load new
Welcome back to new (seed 1).
     a b c d e f g h                This sheet is melting (toughness 0).
  1      . . . .                    48 of 48 squares are uncut.
  2  . . . . . . . .                Still wanted:
  3  . . . . . . . .                  2 rabbits, melting
  4  . . . . . . . .                  4 stars, tender or better
  5  . . . . . . . .                  4 squares, chewy or better
  6    . . . . . . .
  7      . . . . .
Of 48 squares mixed: 0 in cookies, 0 in the bowl, 0 in the trash, 48 still to use.
Orders for week 1 of 6:
  Madame Odile     2 rabbits, melting           $3.92 each  needs a cutter
  Reverend Pike    4 stars, tender or better    $2.04 each  needs a cutter
  The school       4 squares, chewy or better   $0.60 each  0 ready
[week 1, Friday, 2h left | $15.00 | fresh 0 | scraps 0]
