# Notes

## Open questions
- **Is blending a way of making dough more tender?** The spec allows blending, and says that rerolling
  never softens dough. A blend is tenderer than its scraps alone, but the fresh dough pays for that:
  the toughness is shared out by weight and rounded up, so none of it is ever lost. There's one bowl,
  so scraps from different sheets share their toughness in the same way. A few scraps can be hidden like
  this: 4 at toughness 23 make a tender sheet (3) with 60 fresh squares, or reroll to 12 once 44 unhandled
  scraps join them in the bowl. If no square may ever soften, a mixture could be as tough as its toughest
  part, but then blending would gain nothing in tenderness.
- **Does a night's rest soften scraps?** Real dough relaxes, but the spec says that scraps remember
  their handling. Here they keep all their toughness, and dry out a little more.
- **Can a customer who left be won back?** The spec doesn't say. Here they can't: the market report says
  that they won't be back, and by rule 5 letting them down mustn't lead to a bigger order. They could
  instead return with the one-cookie order that they dropped, if the report said so.
- **Does the game end, and is it saved?** The spec doesn't say. It's a season of six weeks, played in
  one sitting, and nothing is written to disk.

## Rules that must always hold
1. No two cookies share a square of dough, and none hangs off the sheet, whether I place them or the
   apprentice does.
2. Every square of dough that I mix ends up in a cookie, the scrap bowl or the trash. None appears,
   and none vanishes.
3. Rerolling never makes my dough more tender. Nor can I get rid of toughness by blending scraps or
   saving them overnight.
4. No cookie is sold twice, and a customer only gets the shape they ordered, and no more than they
   ordered.
5. Pleasing a customer never costs me their order, and letting one down never earns me a bigger one.
6. A command that's refused costs me nothing: no dough, no money and no time.

## Other rules
- A batch is 48 squares and costs $5. A sheet takes 4 to 64 squares, and is an oval that varies by seed.
- Fresh dough has toughness 0. A reroll adds 10 to the scraps before any blending, and a night adds 3.
  Fresh dough and baked cookies keep overnight unchanged.
- Dough is melting below toughness 3, tender below 10, chewy below 20, and then tough.
- A plain `blend` leaves room for up to one batch of fresh dough, takes the scraps that fit beside it, and
  tops the sheet up with any more fresh dough.
- Cutters turn, but don't flip. A cut can be lifted for free until the sheet is baked.
- A sheet has to be baked before the next roll, the night or the market. One with no cuts becomes scraps.
- Scraps are saved overnight unless they're trashed. All raw dough is trashed at the market.
- The apprentice costs 25 cents a cut, with no refund for a lifted one. He cuts first for customers who
  would enjoy this dough, and then anything that fits, best seller first, each in the first place it fits.
- Dough and wages can be had on credit, so the player is never stuck. Cutters need cash.
- Each regular has a taste, and pays 80% to 140% of a shape's price, the fussiest the most. They pay half
  for a cookie that's one texture too tough, and refuse anything worse.
- Cookies go first to those who'd enjoy them, and then to those who'd grumble, the fussiest first each time.
- Passers-by buy the six most valuable leftovers: at 50% if melting or tender, 40% if chewy and 20% if
  tough. The rest earn nothing, and don't keep.
- A delighted customer orders one more. From an order of four or more, they move instead to the next shape
  (square, moon, star, rabbit, swan) and order one fewer. Swan orders just keep growing.
- A customer who gets at least half their order, but not a perfect one, repeats it. With less, they halve
  it, rounding down, and leave at zero.
- One newcomer arrives after a market that delighted anyone, or left fewer than three regulars. There are
  seven customers in all, and one who has left never returns, so a season has four newcomers at most.
- The game ends after the sixth market, at `quit`, or when the input ends.
