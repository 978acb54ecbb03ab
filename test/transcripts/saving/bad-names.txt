# Bad names and missing seasons are refused.

$ scraps --seed 1
> seasons
No saved seasons.
[week 1, Friday, 4h left | $20.00 | fresh 0 | scraps 0]

> save
A name is 1 to 20 letters, digits or hyphens, as in: save ann

> save ../ann
A name is 1 to 20 letters, digits or hyphens, as in: save ann

> save abcdefghijklmnopqrstu
A name is 1 to 20 letters, digits or hyphens, as in: save ann

> load ann.stall
A name is 1 to 20 letters, digits or hyphens, as in: save ann

> save ann bob
That's more words than the command takes. Type help to see how it goes.

> load ghost
There's no season called ghost.

> roll
There isn't enough fresh dough. Mix a batch first.

> quit
You hang up your apron with $20.00.
