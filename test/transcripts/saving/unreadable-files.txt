# Unreadable files are listed and left alone.

+ seasons/bad.stall
| hello

+ seasons/empty.stall

+ seasons/notes.txt
| not a season

$ scraps --seed 1
> seasons
bad: can't be read
empty: can't be read
[week 1, Friday, 4h left | $20.00 | fresh 0 | scraps 0]

> load bad
The season called bad can't be read.

> load empty
The season called empty can't be read.

> save bad
There's already a season called bad.

> save 7
Saved as 7 (seed 1). Every move is kept from now on.
[week 1, Friday, 4h left | $20.00 | fresh 0 | scraps 0]

> seasons
7: week 1, Friday, $20.00
bad: can't be read
empty: can't be read
[week 1, Friday, 4h left | $20.00 | fresh 0 | scraps 0]

> quit
You hang up your apron with $20.00.
