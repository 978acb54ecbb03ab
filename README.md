# Scraps and Sugar

Run a cookie stall where awkward shapes sell best, and each rerolling of the leftover dough makes the
next batch tougher. It's a terminal game that reads and prints whole lines.

    stet build
    tmp/main             # a new season
    tmp/main --seed 1    # the same season every time

## How to play
A season is six weeks. Each week you have four hours on Friday and three on Saturday to bake for your
regulars, and then you go to market. Mixing a batch or rolling a sheet takes an hour. Finish with $100,
$150 or $200 to win a prize.

With `--seed 1`, type `buy star`, `buy rabbit`, `mix`, `roll`, `star d2` and `apprentice`, one to a line:

         a b c d e f g h                This sheet is melting (toughness 0).
      1      . . . .                    16 of 48 squares are uncut.
      2 EEEE .AA .BB .BB                Cut: 1 square, 2 stars, 2 rabbits
      3 EEEEAAAAAABB .BB                Still wanted:
      4  .CCAACCAABBBBBB                  2 stars, tender or better
      5  .CC .CCDDDDBB .                  3 squares, chewy or better
      6   CCCCCC .DDDD .
      7     CC .DDDD .

Each dot is a square of dough, and each letter is a cookie. The square that you name, here d2, gets the
leftmost square of the cutter's top row. Add `right`, `down` or `left` to turn it. `cutters` draws them all.

`lift b` smooths cut B over, and a plain `lift` takes the latest cut that's there. A cut keeps its letter
until it's lifted or baked, and a new one takes the first letter that isn't on the sheet.

Now `bake`, and the 16 scraps go in the bowl. You can `reroll` them for a chewy sheet, `blend` them with a
new batch for a tender one, `trash` them, or `sleep` and use them tomorrow. Fussy customers pay the most,
but want dough that's hardly been handled. Delight them at the `market`, and they'll come back wanting
more, or something harder to cut. `orders` shows who wants what, and `help` lists every command.

## A plain blend
The usual blend takes as many scraps as fit beside a batch of fresh dough. `blend` with no amounts takes
fewer if that will please a regular, and tells you so:

    You hold back 4 scraps, so that Madame Odile will enjoy this sheet.

It goes through the regulars as `orders` lists them, counting those who are still short of cookies that
they'd enjoy, and whose cutter you own. The first who can be pleased settles it, and it takes the most scraps
that give a sheet they'd enjoy. Fresh dough tops the sheet up. It always takes at least one scrap, and only
holds any back if the sheet still has 32 squares. If nobody can be pleased, you get the usual blend.

To choose for yourself, `blend 12` takes 12 scraps, and `blend 12 30` takes 30 squares of fresh dough too.

## Putting a season away
    save ann    # name this season, even mid-sheet. Every move is kept from now on
    load ann    # come back to it, whatever --seed said
    seasons     # list them

A name is 1 to 20 letters, digits or hyphens. To try another plan, save under a new name, and the earlier
file stays as it stands. If a move can't be written, or another game has changed the file, you're told,
and can save under a new name. With unsaved moves, `load` is refused and `quit` has to be typed twice.

Before `quit` or `load` lets go of a named season, it makes sure that the file would still give back every
one of your moves. If it wouldn't, you're told, and the season counts as unsaved.

While another game is in the middle of saving, a command waits its turn for five seconds, and then gives
up. `save` then changes nothing, so you can try again. A move stands, like any other that can't be written.

Each season is the file `seasons/NAME.stall` under the working folder, which is the only folder that the
game may access. It holds the seed, your moves and a checksum, and loading plays the moves again. A blend
comes back with the scraps that it took at the time, even from before a plain `blend` held any back. A season
from before cuts kept their letters comes back with the same cuts, lettered as though they always had.

## What's proved
These hold for every action, in any game. Most are claims on `Game.act`, with their terms in src/rules.stet.

**Cuts**
- No two cuts share a square, and none hangs off the sheet, whether you or the apprentice placed them.
- A cutter that you own is stamped whenever it fits. The apprentice never moves or removes a cut of yours.
- Each cut has a letter of its own, and keeps it until it's lifted or baked. A new cut takes the first letter
  that's free. `lift` lifts just the cut with the letter that you name, or else the latest, and is refused
  if there's none. That the sheet is drawn with those letters is only tested.

**Dough**
- Every square that's mixed is fresh dough, on the board, in a cookie, in the scrap bowl or in the trash.
  After a market, it's all in cookies or the trash.
- Only `mix` makes dough. Only `trash` and `market` throw any away, and they never throw away a cookie.
- A sheet of rerolled scraps is tougher than the bowl they came from, and a night's rest never softens them.
- Dough that meets in a blend or in the bowl shares its toughness. That can soften the tougher part, but
  none is lost: toughness only leaves the kitchen with dough that's trashed or taken to market.
- Each cut bakes into one cookie of its shape, as tough as its sheet, which reaches the market unchanged.

**A plain blend** (the claims on `Season.play` and `blending.holdback`)
- It's never tougher than the usual blend, and is only refused when the usual blend would be.
- When it holds scraps back for a regular, they enjoy cookies as tough as that sheet, which has at least 32
  squares. The bowl keeps that many more scraps than usual, as tough as they were.
- It chooses the regular and the number of scraps as "A plain blend" says above. Putting the regulars in
  order, and working out who is still short, are only tested.
- `blend N` takes exactly N scraps. That `blend N M` takes just what you say is only tested.

**The market**
- Each cookie goes to one buyer or stays unsold. A regular only gets the shape they ordered, no more than
  they ordered, and nothing that's too tough for them to buy. They never pay more for a tougher cookie.
- No regular goes short while a cookie that they'd buy is left over, or makes do with a tough one while
  one that they'd enjoy is. Passers-by buy the six most valuable leftovers, or all if there are fewer.
- The till gains the price of every cookie that's sold, to a regular or a passer-by. Otherwise it only
  changes by the cost of a cutter, a batch or the apprentice's cuts.

**Orders**
- A full order of cookies that the customer enjoys earns a more valuable order, and nothing less does.
  With at least half delivered, the order is otherwise repeated. With less, it's halved, and lost at zero.
- Next week's list has every one of those orders, and no other for the same customers. Nobody has two
  orders, and only the market changes the list.
- A customer who has left never orders again.

**Refusals**
- A line that you type, other than `load`, makes one action at most. If it makes none, or that one is
  refused, nothing in the game changes.
- Until the season ends, you can always bake the sheet that's on the board. With the board clear, you can
  always sleep on Friday and go to market on Saturday.

**Saved seasons**
- Every season, loaded or not, is exactly the game that its seed and its accepted moves give. So the rules
  above hold in it, whatever a file held.
- While a season has no name, no line but `save` writes anything. Reading a saved season never writes.
- A named season is written after each accepted move, or else it loses its name.
- `load` never gives you a finished season, and never replaces one that has moves but no name.
- `load` and `quit` only let go of your moves if a saved season has just been read that has your seed and
  begins with all of them, or if the last line was answered with the warning to quit again. That they don't
  warn you needlessly is only tested.
- Each library call that waits for another game is given five seconds at most. That it keeps to them, and that
  a save's two waits come to five seconds in all, are only tested.

### Where the proofs stop
- They start from an action, and end at the state of the game. Reading a command and printing the
  answer are only tested.
- They take a cutter's squares from `Cut.new`, and use the game's own price lists. Those are only tested.
- They say when a season is written, but not what ends up on the disk. That your file gives back the same
  seed and moves, and that saving leaves other seasons alone, are only tested.
- They don't say that the program never crashes or hangs.

## What's checked as it runs
That a rolled sheet has as many squares as the dough it was made from is checked on every roll, and that
the apprentice's cuts fit is checked as each is stamped. If either failed, the game would stop.

A file is only loaded if it's byte for byte what the game would write for the season in it. The checksum
catches damage and hand edits. Somebody who works it out again can write any season that could be played.

## What's only tested
- Generated games are compared with a plain model (src/model.tests) after each action. That covers hours
  and the calendar, which other actions are accepted, how much dough a roll takes, and exact toughness.
- In generated seasons, a plain `blend` is compared with a model that reads the `orders` screen
  (src/blending.tests). One file from before it held scraps back has to load and go on as it did.
- In generated games, the printed sheet, the dough ledger and the market's takings have to add up.
- In generated seasons, the market report is right about who leaves and who's new, and every week has at
  least one order.
- On generated sheets, the apprentice leaves no gap that one of his cutters would fit. In small generated
  markets, no other sharing would have more cookies enjoyed.
- Generated seasons that are loaded afresh before every line give the same answers as unbroken ones. A
  sample file is refused when it's cut short anywhere, or has any one bit changed.
- With simulated kills, power cuts and disk faults, a named season loads with every move that was
  answered, and the season beside it is untouched. Of two games at once, only one gets a name, and neither
  loses a move without saying so. The built game is also tried with a kill, pipes, links and 50 GB files.
- Files are removed, damaged, replaced and played on in generated ways, and `quit` and `load` have to warn just
  when a move would be lost (src/leaving.tests).
- In generated games, each letter is followed from one drawing of the sheet to the next, through lifts and
  loads (src/letters.tests). Files from before cuts kept their letters are covered by examples.
- With another game stuck at each of its file operations, every command is answered within five seconds, and
  with no other message (src/waiting.tests).
- Examples cover the answers to `blend`, `lift`, `save`, `load`, `seasons` and `quit`, word for word.
- Examples cover the squares that each cutter covers, reading commands, prices, who is served first, how
  far a delighted customer's order grows, when a newcomer arrives and what they order, the forecast, what
  the apprentice cuts first, the prizes and the main screens. The wording of the rest isn't checked.
