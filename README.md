# Scraps and Sugar

Run a cookie stall where awkward shapes sell best, and each rerolling of the leftover dough makes the
next batch tougher. It's a terminal game that reads and prints whole lines.

    stet build
    tmp/main             # a new season
    tmp/main --seed 1    # the same season every time

## How to play
A season is six weeks. Each week you have four hours on Friday and three on Saturday to bake for your
regulars, and then you go to market. Mixing a batch or rolling a sheet takes an hour. Finish with $100,
$150 or $200 to win a prize.

With `--seed 1`, type `buy star`, `buy rabbit`, `mix`, `roll`, `star d2` and `apprentice`, one to a line:

         a b c d e f g h                This sheet is melting (toughness 0).
      1      . . . .                    16 of 48 squares are uncut.
      2 EEEE .AA .BB .BB                Cut: 1 square, 2 stars, 2 rabbits
      3 EEEEAAAAAABB .BB                Still wanted:
      4  .CCAACCAABBBBBB                  2 stars, tender or better
      5  .CC .CCDDDDBB .                  3 squares, chewy or better
      6   CCCCCC .DDDD .
      7     CC .DDDD .

Each dot is a square of dough, and each letter is a cookie. The square that you name, here d2, gets the
leftmost square of the cutter's top row. Add `right`, `down` or `left` to turn it. `cutters` draws them all.

Now `bake`, and the 16 scraps go in the bowl. You can `reroll` them for a chewy sheet, `blend` them with a
new batch for a tender one, `trash` them, or `sleep` and use them tomorrow. Fussy customers pay the most,
but want dough that's hardly been handled. Delight them at the `market`, and they'll come back wanting
more, or something harder to cut. `orders` shows who wants what, and `help` lists every command.

## What's proved
- No two cuts share a square, and none hangs off the sheet, whether you or the apprentice placed them.
- Every square that's mixed is fresh dough, on the board, in a cookie, in the scrap bowl or in the trash.
  After a market, it's all in cookies or the trash.
- A sheet of rerolled scraps is tougher than the bowl they came from. Blending shares toughness out but
  never loses any, and a night's rest never softens scraps.
- At the market, each cookie goes to one buyer or stays unsold. A regular only gets the shape they ordered,
  and no more than they ordered, and never pays more for a tougher cookie.
- A full order of cookies that the customer enjoys earns a more valuable order. An order shrinks exactly
  when less than half of it was delivered.
- An action that's refused changes nothing in the game.

That a rolled sheet has as many squares as the dough it was made from is checked on every roll.

## What's only tested
The squares that each cutter covers, reading commands, everything that's printed, prices and hours, who
is served first, carrying the repeat orders into the next week, new customers, and that the apprentice
leaves no gap that one of his cutters would fit.
