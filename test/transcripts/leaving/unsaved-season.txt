# A season that can't be saved takes two quits in a row.

+ seasons
| This is a file, so no folder can have its name.

$ scraps --seed 1
> mix
You mix 48 squares of fresh dough.
[week 1, Friday, 3h left | $15.00 | fresh 48 | scraps 0]

> load ghost
This season isn't saved. Type save NAME first.

> save ann
Couldn't save ann.

> quit
This season isn't saved. Type save NAME, or quit again.

> look
The board is empty.
Of 48 squares mixed: 0 in cookies, 0 in the bowl, 0 in the trash, 48 still to use.
[week 1, Friday, 3h left | $15.00 | fresh 48 | scraps 0]

> quit
This season isn't saved. Type save NAME, or quit again.

> quit
You hang up your apron with $15.00.

> look
