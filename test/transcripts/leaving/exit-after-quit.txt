# Exit counts as the second quit. A file called seasons holds no seasons, and takes none.

+ seasons
| not a folder

$ scraps --seed 1
> seasons
No saved seasons.
[week 1, Friday, 4h left | $20.00 | fresh 0 | scraps 0]

> mix
You mix 48 squares of fresh dough.
[week 1, Friday, 3h left | $15.00 | fresh 48 | scraps 0]

> save ann
Couldn't save ann.

> quit
This season isn't saved. Type save NAME, or quit again.

> exit
You hang up your apron with $15.00.
