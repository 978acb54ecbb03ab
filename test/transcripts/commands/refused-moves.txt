# A move that the stall, the kitchen or the sheet refuses says why.

$ scraps --seed 1
> bake
There's no sheet on the board. Roll one out first.

> fill
There's no sheet on the board. Roll one out first.

> lift
There's no sheet on the board. Roll one out first.

> trash
There aren't enough scraps in the bowl.

> roll
There isn't enough fresh dough. Mix a batch first.

> market
The market is tomorrow. Type sleep first.

> buy square
You already have the square cutter.

> buy swan
swan: 8 squares, sells for $3.80. The cutter is yours.
    up          right       down        left
    ()##              ()    ()####          ()##
      ##        ########    ##  ##            ##
      ##  ##    ##              ##      ########
      ######    ####            ####    ##
[week 1, Friday, 4h left | $5.00 | fresh 0 | scraps 0]

> buy rabbit
The rabbit cutter costs $9.00, in cash.

> mix
You mix 48 squares of fresh dough.
[week 1, Friday, 3h left | $0.00 | fresh 48 | scraps 0]

> roll 3
A sheet takes from 4 to 64 squares of dough.

> roll 4
= smallest-sheet
[week 1, Friday, 2h left | $0.00 | fresh 44 | scraps 0]

> star a1
You don't have that cutter. To get it, type: buy star

> swan a1
That would hang off the sheet at a1.

> fill swan
Your apprentice can't find a gap that's big enough.

> sleep
There's a sheet on the board. Bake it first.

> bake
Nothing was cut, so the whole sheet goes in the bowl.
[week 1, Friday, 2h left | $0.00 | fresh 44 | scraps 4 at toughness 0]

> trash
You tip 4 scraps into the trash.
[week 1, Friday, 2h left | $0.00 | fresh 44 | scraps 0]

> mix
You mix 48 squares of fresh dough. The miller puts it on your tab.
[week 1, Friday, 1h left | -$5.00 | fresh 92 | scraps 0]

> mix
You mix 48 squares of fresh dough. The miller puts it on your tab.
[week 1, Friday, 0h left | -$10.00 | fresh 140 | scraps 0]

> mix
There's no time left today. Type sleep.

> sleep
You sleep, and dream of rabbits.
[week 1, Saturday, 3h left | -$10.00 | fresh 140 | scraps 0]

> sleep
The market is today! Type market when you're ready.

> mix
You mix 48 squares of fresh dough. The miller puts it on your tab.
[week 1, Saturday, 2h left | -$15.00 | fresh 188 | scraps 0]

> mix
You mix 48 squares of fresh dough. The miller puts it on your tab.
[week 1, Saturday, 1h left | -$20.00 | fresh 236 | scraps 0]

> mix
You mix 48 squares of fresh dough. The miller puts it on your tab.
[week 1, Saturday, 0h left | -$25.00 | fresh 284 | scraps 0]

> roll
There's no time left. Type market.

> look
The board is empty.
Of 288 squares mixed: 0 in cookies, 0 in the bowl, 4 in the trash, 284 still to use.
[week 1, Saturday, 0h left | -$25.00 | fresh 284 | scraps 0]
