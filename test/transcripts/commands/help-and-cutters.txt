# The help lists every command, and the shop draws every cutter.

$ scraps --seed 1
> help
mix                 mix 48 squares of fresh dough, for $5.00 (1 hour)
roll [N]            roll out fresh dough, up to 64 squares (1 hour)
reroll [N]          roll out scraps, which adds 10 to their toughness (1 hour)
blend N [M]         reroll N scraps with M fresh, sharing the toughness (1 hour)
blend               the same, but hold scraps back if a regular would then enjoy the sheet
stamp star d2 left  cut a shape, pointing up, right, down or left. Or: star d2 l
apprentice [star]   have the gaps filled, for $0.25 a cookie. Or just: fill
lift [B]            smooth over cut B, or the latest one
bake                bake the cuts, and put the rest in the scrap bowl
trash               empty the scrap bowl
sleep               end Friday. Scraps are saved overnight, and toughen by 3
market              end Saturday: sell the cookies, and trash any raw dough
orders              show this week's orders
cutters             show the cutters and their prices
buy star            buy a cutter
save ann            name this season, and keep every move from now on
load ann            come back to a saved season
seasons             list the saved seasons
look, help, quit

Cookies are melting below toughness 3, tender below 10, chewy below 20, then tough.
A regular pays half for a cookie that's one step too tough, and refuses worse. Fill an
order well and it grows. Deliver less than half and it shrinks. Passers-by take up to
6 spare cookies, at half price or less.

A plain blend tries the regulars in turn, as orders lists them, if they're short of cookies
they'd enjoy and you have their cutter. It takes the most scraps that will please the first
who can be pleased, but only holds any back if the sheet still has 32 squares.

> buy moon
moon: 5 squares, sells for $1.10. The cutter is yours.
    up          right       down        left
    ()##        ()####      ()##        ()  ##
    ##          ##  ##        ##        ######
    ####                    ####
[week 1, Friday, 4h left | $16.00 | fresh 0 | scraps 0]

> shop
square: 4 squares, sells for $0.60. The cutter is yours.
    up          right       down        left
    ()##        ()##        ()##        ()##
    ####        ####        ####        ####

moon: 5 squares, sells for $1.10. The cutter is yours.
    up          right       down        left
    ()##        ()####      ()##        ()  ##
    ##          ##  ##        ##        ######
    ####                    ####

star: 6 squares, sells for $1.70. The cutter is $5.00 to buy.
    up          right       down        left
      ()        ()##        ()  ##        ()##
    ######        ####      ######      ####
    ##  ##      ####          ##          ####

rabbit: 8 squares, sells for $2.80. The cutter is $9.00 to buy.
    up          right       down        left
    ()  ##        ()####      ()        ()####
    ##  ##      ####        ######          ####
    ######        ######    ##  ##      ######
      ##                    ##  ##

swan: 8 squares, sells for $3.80. The cutter is $15.00 to buy.
    up          right       down        left
    ()##              ()    ()####          ()##
      ##        ########    ##  ##            ##
      ##  ##    ##              ##      ########
      ######    ####            ####    ##

The handle () goes on the square that you name, as in: stamp star d2 left
[week 1, Friday, 4h left | $16.00 | fresh 0 | scraps 0]
