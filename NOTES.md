# Notes

## Open questions
None.

## Rules that must always hold
1. No two cookies share a square of dough, and none hangs off the sheet, whether I place them or the
   apprentice does.
2. Every square of dough that I mix ends up in a cookie, the scrap bowl or the trash. None appears,
   and none vanishes.
3. Rerolling never makes my dough more tender. Nor can I get rid of toughness by blending scraps or
   saving them overnight.
4. No cookie is sold twice, and a customer only gets the shape they ordered, and no more than they
   ordered.
5. Pleasing a customer never costs me their order, and letting one down never earns me a bigger one.
6. A command that's refused costs me nothing: no dough, no money and no time.
7. A loaded season goes on exactly as if I had never stopped: the same cuts, dough, toughness, money,
   customers and future sheets.
8. However the game is killed, a named season still loads with every move that was answered. Saving never
   harms another season.
9. No file, whatever it holds, crashes the game or gives me a season that breaks the game's rules.
10. The game accesses only the folder `seasons`, and writes nothing until I save.
11. A plain `blend` is never tougher than the usual blend would be, and is never refused where that's accepted.
12. When a blend says that a regular will enjoy the sheet, they enjoy the cookies cut from it.
13. Neither `load` nor `quit` drops a move that's saved nowhere, unless I've been warned.
14. A cut keeps its letter for as long as it's on the sheet, and `lift` with a letter lifts just the cut that's
    drawn with it.
15. No command waits more than five seconds for another game.

## Other rules
- A batch is 48 squares and costs $5. A sheet takes 4 to 64 squares, and is an oval that varies by seed.
- Fresh dough has toughness 0. A reroll adds 10 to the scraps before any blending, and a night adds 3.
  Fresh dough and baked cookies keep overnight unchanged.
- A blend, or scraps that meet in the bowl, share their toughness by weight, rounded up, even though that
  softens the tougher part.
- Dough is melting below toughness 3, tender below 10, chewy below 20, and then tough.
- The usual blend leaves room for up to one batch of fresh dough, takes the scraps that fit beside it, and
  tops the sheet up with any more fresh dough.
- A plain `blend` goes through the regulars as `orders` lists them, counting those who are short of cookies
  that they'd enjoy and whose cutter is owned. It takes the most scraps, from the usual number down to one,
  that please the first who can be pleased, and otherwise the usual number. Fewer than usual will only do
  on a sheet of at least 32 squares, and then the answer begins by saying how many were held back, and for whom.
- A saved blend loads with the scraps that it took when it was played, even if that was before a plain
  `blend` held any back.
- Cutters turn, but don't flip. A cut can be lifted for free until the sheet is baked. `undo` means `lift`.
- A season that was saved before cuts kept their letters loads with the same cuts, lettered as though they always
  had. Its next move rewrites the file in today's form, which that earlier game can't read.
- A sheet has to be baked before the next roll, the night or the market. One with no cuts becomes scraps.
- Scraps are saved overnight unless they're trashed. All raw dough is trashed at the market.
- The apprentice costs 25 cents a cut, with no refund for a lifted one. He cuts first for customers who
  would enjoy this dough, and then anything that fits, best seller first, each in the first place it fits.
- Dough and wages can be had on credit, so the player is never stuck. Cutters need cash.
- Each regular has a taste, and pays 80% to 140% of a shape's price, the fussiest the most. They pay half
  for a cookie that's one texture too tough, and refuse anything worse.
- Cookies go first to those who'd enjoy them, and then to those who'd grumble, the fussiest first each time.
- Passers-by buy the six most valuable leftovers: at 50% if melting or tender, 40% if chewy and 20% if
  tough. The rest earn nothing, and don't keep.
- A delighted customer orders one more. From an order of four or more, they move instead to the next shape
  (square, moon, star, rabbit, swan) and order one fewer. Swan orders just keep growing.
- A customer who gets at least half their order, but not a perfect one, repeats it. With less, they halve
  it, rounding down, and leave at zero.
- One newcomer arrives after a market that delighted anyone, or left fewer than three regulars. There are
  seven customers in all, and one who has left never returns, so a season has four newcomers at most.
- The game ends after the sixth market, at `quit`, or when the input ends. A season with accepted moves and
  no name is unsaved, and takes a second `quit` on the very next line.
- A season's name is 1 to 20 ASCII letters, digits or hyphens, taken in lower case. Extra words are refused
  before the name is checked.
- `save` refuses any other name that's taken, even by a finished or unreadable season. A first save that
  fails leaves no file, unless the disk also fails to remove it. It may leave an empty `seasons` folder.
- If a move can't be written, or the file has been changed or removed, the move stands, the file is left
  alone and the season loses its name. A disk that fails at the very end of a write may keep that move.
- `save` with the season's own name, if its file has changed or gone, is answered as such a move would be,
  and the season loses its name.
- If the sixth market can't be written, the game stays open, with a status line like `[finished with $20.00]`,
  until that season is saved or the player quits.
- A `save` under a new name waits its turn while another game is saving one, or the folder is locked, and says
  `Couldn't save NAME.` after five seconds, even if the name is taken. A move only waits for a game that's
  writing the same season. Nothing else waits.
- In a named season with moves, `quit` and `load` first check that its file would load with the same seed and
  begin with all of those moves. If not, the file is left alone, the season loses its name, and the answer is
  `The saved copy of NAME has gone or changed.` and then that of any unsaved season. `load` checks the name
  that was typed first. Its refusal doesn't count as a first `quit`, and the end of input checks nothing.
- `load` refuses, in this order: while the season in play is unsaved, a name with no file, a file that's
  unreadable, empty, cut short or altered, and a finished season. It never writes.
- `seasons` lists names in byte order, and ignores other files, such as `Ann.stall`. A folder, a link or a
  pipe with a season's name can't be read.
- If the folder is there but can't be listed, `seasons` says `The seasons folder can't be read.`
