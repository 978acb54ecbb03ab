# Notes

## Rules that must always hold
1. No two cookies share a square of dough, and none hangs off the sheet, whether I place them or the
   apprentice does.
2. Every square of dough that I mix ends up in a cookie, the scrap bowl or the trash. None appears,
   and none vanishes.
3. Rerolling never makes my dough more tender. Nor can I get rid of toughness by blending scraps or
   saving them overnight.
4. No cookie is sold twice, and a customer only gets the shape they ordered, and no more than they
   ordered.
5. Pleasing a customer never costs me their order, and letting one down never earns me a bigger one.
6. A command that's refused costs me nothing: no dough, no money and no time.
7. A loaded season goes on exactly as if I had never stopped: the same cuts, dough, toughness, money,
   customers and future sheets.
8. However the game is killed, a named season still loads with every move that was answered. Saving never
   harms another season.
9. No file, whatever it holds, crashes the game or gives me a season that breaks the game's rules.
10. The game accesses only the folder `seasons`, and writes nothing until I save.
11. A plain `blend` is never tougher than the usual blend would be, and is never refused where that's accepted.
    When it says that a regular will enjoy the sheet, they enjoy the cookies cut from it.
12. Neither `load` nor `quit` drops a move that's saved nowhere, unless I've been warned.
13. A cut keeps its letter for as long as it's on the sheet, and `lift` with a letter lifts just the cut that's
    drawn with it.
14. No command waits more than five seconds for another game.

## Other rules

### Dough and cuts
- A sheet takes 4 to 64 squares, and is an oval that varies by seed.
- Fresh dough has toughness 0. A reroll adds 10 to the scraps before any blending, and a night adds 3.
  Fresh dough and baked cookies keep overnight unchanged.
- Dough that meets in a blend or in the bowl shares its toughness by weight, rounded up.
- Dough is melting below toughness 3, tender below 10, chewy below 20, and then tough.
- Cutters turn, but don't flip. Lifting a cut is free, and `undo` means `lift`.
- A sheet has to be baked before the next roll, the night or the market. One with no cuts becomes scraps.
- The apprentice costs 25 cents a cut, with no refund for a lifted one. He cuts first for customers who
  would enjoy this dough, and then anything that fits, best seller first, each in the first place it fits.
- A batch is 48 squares and costs $5. Dough and wages can be had on credit, but cutters need cash.

### Customers
- Each regular has a taste, and pays 80% to 140% of a shape's price. They pay half for a cookie that's one
  texture too tough, and refuse anything worse.
- Cookies go first to those who'd enjoy them, and then to those who'd grumble, the fussiest first each time.
- Passers-by pay 50% of a shape's price for a melting or tender cookie, 40% for a chewy one and 20% for a
  tough one. Cookies that nobody buys earn nothing, and don't keep.
- A delighted customer orders one more. From an order of four or more, they move instead to the next shape
  (square, moon, star, rabbit, swan) and order one fewer. Swan orders just keep growing. An order that's
  halved is rounded down.
- One newcomer arrives after a market that delighted anyone, or left fewer than three regulars. There are
  seven customers in all, so a season has four newcomers at most.

### Saving and leaving
- The game ends after the sixth market, at `quit`, or when the input ends, which checks and warns of nothing.
  If the sixth market can't be written, the game stays open, with a status line like `[finished with $20.00]`,
  until that season is saved or the player quits.
- A second `quit` only counts on the very next line, and a `load` that warns doesn't count as a first `quit`.
- A name is in ASCII, and is taken in lower case. Extra words are refused first, and a bad name next, before
  any file is looked at.
- `save` refuses any other name that's taken, even by a finished or unreadable season. A first save that
  fails leaves no file, unless the disk also fails to remove it. It may leave an empty `seasons` folder.
- Only a `save` under a new name waits for the folder, and a move only waits for a game that's writing the same
  season. A `save` that gives up waiting says `Couldn't save NAME.`, even if the name is taken.
- When a season loses its name, its file is left alone, though a disk that fails at the very end of a write
  may keep that move. `save` with the season's own name loses it too, if the file has changed or gone, and
  is answered as a move that can't be written is.
- A season with no moves is never unsaved. For one with moves, `quit` and `load` accept a file that has the
  same seed and begins with all of them, even if another game has played on. Otherwise their answer begins
  `The saved copy of NAME has gone or changed.`
- `load` refuses, in this order: while the season in play is unsaved, a name with no file, a file that can't
  be read, and a finished season. A folder, a link or a pipe with a season's name can't be read.
- `seasons` lists names in byte order, and ignores other files, such as `Ann.stall`. If the folder is there but
  can't be listed, it says `The seasons folder can't be read.`
