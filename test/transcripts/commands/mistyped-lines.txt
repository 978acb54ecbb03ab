# Each mistyped line says what was expected. Case and spaces are ignored, even after the last word.

$ scraps --seed 1
> dance
I don't know that command. Type help for the list.

> star
Name a shape, a square and maybe a turn, as in: stamp star d2 left

> buy
The cutters are square, moon, star, rabbit and swan.

> stamp blob d2
The cutters are square, moon, star, rabbit and swan.

> star 2d
Name a square by its column and row, as in d2.

> star d2 sideways
A cutter can point up, right, down or left.

> roll 65
An amount of dough is a number of squares, from 1 to 64.

> blend 0
An amount of dough is a number of squares, from 1 to 64.

> lift 2
Name a cut by its letter, as in: lift B

> mix 2
That's more words than the command takes. Type help to see how it goes.

>
The board is empty.
Of 0 squares mixed: 0 in cookies, 0 in the bowl, 0 in the trash.
[week 1, Friday, 4h left | $20.00 | fresh 0 | scraps 0]

>   EXIT  
You hang up your apron with $20.00.
