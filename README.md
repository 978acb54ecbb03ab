# Scraps and Sugar

Scraps and Sugar is a terminal game in which you run a cookie stall. Awkward shapes sell best, but they
leave the most scraps, and each rerolling of the leftover dough makes the next batch tougher.

A season is six weeks long. Each week you have four hours on Friday and three on Saturday to bake for your
regulars, and then you go to market. If you finish the season with $100, $150 or $200, you win a prize.

These commands build the game and start it. A seed always gives the same season, and without `--seed` you
get a new one.

```sh
stet build
tmp/main --seed 1
```

## Your first week
The game opens with this week's orders, which are for rabbits, stars and squares. You only own the square
cutter, so buy the other two. Then mix a batch and roll it out, which take an hour each. Cut one star
yourself, and pay the apprentice to fill the gaps. Type these lines, one at a time:

```typed
buy star
buy rabbit
mix
roll
star d2
apprentice
```

The game answers the last of them with this:

```printed
Your apprentice squeezes in 1 square, 1 star, 2 rabbits, for $1.00.
     a b c d e f g h                This sheet is melting (toughness 0).
  1      . . . .                    16 of 48 squares are uncut.
  2 EEEE .AA .BB .BB                Cut: 1 square, 2 stars, 2 rabbits
  3 EEEEAAAAAABB .BB                Still wanted:
  4  .CCAACCAABBBBBB                  2 stars, tender or better
  5  .CC .CCDDDDBB .                  3 squares, chewy or better
  6   CCCCCC .DDDD .
  7     CC .DDDD .
[week 1, Friday, 2h left | $0.00 | fresh 0 | scraps 0]
```

Each dot is a square of dough, and each letter is a cookie. The square that you name, here d2, gets the
leftmost square of the cutter's top row. You can add `right`, `down` or `left` to turn the cutter, and
`cutters` draws every turn. If you change your mind, `lift b` smooths cut B over, and a plain `lift` takes
the latest cut that's there.

Now bake the sheet, and its 16 scraps go in the bowl. You could `reroll` them for a chewy sheet, or `trash`
them. But Reverend Pike wants his stars tender, so blend the scraps with a new batch, and bake again:

```typed
bake
mix
blend
apprentice
bake
```

That uses up Friday, so go to bed. Scraps are saved overnight, though they toughen a little. On Saturday,
reroll them for a few spare cookies, and then go to market:

```typed
sleep
reroll
apprentice square
bake
market
```

```printed
MARKET DAY
  Madame Odile     2 of 2 rabbits   $7.84  delighted, and orders 3 rabbits
      "Almost as good as Paris."
  Reverend Pike    4 of 4 stars     $8.16  delighted, and orders 3 rabbits
      "I shall work these into Sunday's sermon."
  The school       4 of 4 squares   $2.40  delighted, and orders 3 moons
      "Five whole minutes of silence. Thank you."
  Passers-by       6 cookies        $4.55
You take $22.95, and now have $15.20.
You throw out 6 squares of leftover dough.
Of 96 squares mixed: 90 in cookies, 0 in the bowl, 6 in the trash.

Word gets around. You have a new regular: Old Tam.
Orders for week 2 of 6:
  Madame Odile     3 rabbits, melting           $3.92 each  0 ready
  Reverend Pike    3 rabbits, tender or better  $3.36 each  0 ready
  The school       3 moons, chewy or better     $1.10 each  needs a cutter
  Old Tam          4 stars, however tough       $1.36 each  0 ready
[week 2, Friday, 4h left | $15.20 | fresh 0 | scraps 0]
```

Fussy customers pay the most, but they want dough that's hardly been handled. If you delight them, they come
back wanting more, or something harder to cut. You can type `orders` at any time to see who wants what, and
`help` to see every command.

## A plain blend
The usual blend takes as many scraps as fit beside up to a batch of fresh dough, and tops the sheet up with
any more fresh dough that you have. A plain `blend`, with no amounts, takes fewer scraps if that will please a
regular. Its answer then begins by saying how many it held back, and for whom.

It goes through the regulars as `orders` lists them, counting those who are still short of cookies that
they'd enjoy, and whose cutter you own. The first who can be pleased settles it, and it takes the most scraps
that give a sheet they'd enjoy. It always takes at least one scrap, and only holds any back if the sheet still
has 32 squares. If nobody can be pleased, you get the usual blend.

To choose for yourself, `blend 12` takes 12 scraps, and `blend 12 30` takes 30 squares of fresh dough too.

## Putting a season away
You can give your season a name at any time, even in the middle of a sheet, and every move is kept from then
on. A name is 1 to 20 letters, digits or hyphens.

```typed
save ann
```

Later, you can list your seasons and come back to one, whatever `--seed` you started with:

```typed
seasons
load ann
```

To try another plan, save under a new name, and the earlier file stays as it stands. If a move can't be
written, or the file has been changed or removed, the move stands but the season loses its name. The game
tells you so, and you can save under a new one.

While you have unsaved moves, `load` is refused and `quit` has to be typed twice. Before either lets go of a
named season, it makes sure that the file would still give back every one of your moves. If it wouldn't,
you're told, and the season loses its name and counts as unsaved.

While another game is in the middle of saving, a command waits its turn for five seconds, and then gives
up. A `save` then changes nothing, so you can try again. A move stands, like any other that can't be written.

Each season is the file `seasons/NAME.stall` under the working folder. It holds the seed, your moves and a
checksum, and loading plays the moves again. Older saved seasons still load, with the same dough and the
same cuts, lettered as they would be today, and their next move rewrites them in today's form.

## What's proved
These hold for every action, in any game. Each names where to find its claim. One that begins with `rules.` is
in src/rules.stet, and is claimed of `Game.act`.

**Cuts**
- No two cuts share a square, and none hangs off the sheet, whether you or the apprentice placed them (`Sheet`).
- A cutter that you own is stamped whenever it fits (`rules.stamps_what_fits`).
- Each cut has a letter of its own (`Sheet`). It keeps that letter and its squares until it's lifted or baked,
  even if you call the apprentice, and a new cut takes the first letter that's free (`rules.keeps_cuts`).
- `lift` lifts just the cut with the letter that you name, or else the latest, and is refused if there's none
  (`rules.lifts_what_is_named`). That the sheet is drawn with those letters is only tested.

**Dough**
- Every square that's mixed is fresh dough, on the board, in a cookie, in the scrap bowl or in the trash
  (`Kitchen`). After a market, it's all in cookies or the trash (`Kitchen.pack_for_market`).
- Only `mix` makes dough. Only `trash` and `market` throw any away, and they never throw away a cookie
  (`rules.keeps_dough`).
- A sheet of rerolled scraps is tougher than the bowl they came from, and a night's rest never softens them.
  Dough that meets in a blend or in the bowl can soften the tougher part, but toughness only leaves the kitchen
  with dough that's trashed or taken to market (`rules.keeps_toughness`).
- Each cut bakes into one cookie of its shape, as tough as its sheet, which reaches the market unchanged
  (`rules.keeps_cookies` and `rules.sells_the_rack`).

**Blends**
- A plain blend is never tougher than the usual blend, and is only refused when the usual blend would be. When
  it holds scraps back for a regular, they enjoy cookies as tough as that sheet, which has at least 32 squares,
  and the bowl keeps that many more scraps than usual (`Season.play_as_typed`).
- It chooses the regular and the number of scraps as "A plain blend" says above (`blending.holdback`). Putting
  the regulars in order, and working out who is still short, are only tested.
- `blend N` takes exactly N scraps (`rules.blends_as_asked`), and the scraps that stay behind are as tough as
  they were (`rules.keeps_toughness`). That `blend N M` takes just what you say is only tested.

**The market**
- A regular only gets the shape they ordered, no more than they ordered, and nothing that's too tough for them
  to buy (`Basket`). They never pay more for a tougher cookie (`customers.tougher_never_pays_more`).
- Each cookie goes to one buyer or stays unsold. No regular goes short while a cookie that they'd buy is left
  over, or makes do with a tough one while one that they'd enjoy is. Passers-by buy the six most valuable
  leftovers, or all of them if there are fewer (`market.sell`).
- The till gains the price of every cookie that's sold, to a regular or a passer-by. Otherwise it only
  changes by the cost of a cutter, a batch or the apprentice's cuts (`rules.keeps_accounts`).

**Orders**
- A full order of cookies that the customer enjoys earns a more valuable order, and nothing less does
  (`rules.is_fair_to_regulars`). With at least half delivered, the order is otherwise repeated. With less, it's
  halved, and lost at zero (`orders.repeat_order`).
- Next week's list has every one of those orders, and no other for the same customers. Only the market changes
  the list (`rules.renews_orders`).
- Nobody has two orders, and a customer who has left never orders again (`Game` and `rules.remembers_who_left`).

**Refusals**
- A line that you type, other than `load`, makes one action at most. If it makes none, or that one is
  refused, nothing in the game changes (`Session.respond`, `Keeper.play` and `rules.costs_nothing`).
- Until the season ends, you can always bake the sheet that's on the board. With the board clear, you can
  always sleep on Friday and go to market on Saturday (`rules.is_never_stuck`).

**Saved seasons**
- Every season, loaded or not, is exactly the game that its seed and its accepted moves give (`Season`). So the
  rules above hold in it, whatever a file held.
- While a season has no name, no line but `save` writes anything (`Session.respond`). Reading a saved season
  never writes (`shelf.load`).
- A named season is written after each accepted move, or else it loses its name (`Keeper.play`).
- `load` never gives you a finished season, and never replaces one that has moves but no name (`Keeper.load`).
- `load` and `quit` only let go of your moves if a saved season has just been read that has your seed and
  begins with all of them, or if the last line was answered with the warning to quit again (`Session.respond`).
  That they don't warn you needlessly is only tested.
- Each library call that waits for another game is given five seconds at most (`Session.respond`). That it keeps
  to them, and that a save's two waits come to five seconds in all, are only tested.

### Where the proofs stop
- They start from an action, and end at the state of the game. Reading a command and printing the
  answer are only tested.
- They take a cutter's squares from `Cut.new`, and use the game's own price lists. Those are only tested.
- They say when a season is written, but not what ends up on the disk. That your file gives back the same
  seed and moves, and that saving leaves other seasons alone, are only tested.
- They don't say that the program never crashes or hangs.

## What's checked as it runs
That a rolled sheet has as many squares as the dough it was made from is checked on every roll, and that
the apprentice's cuts fit is checked as each is stamped. If either failed, the game would stop.

A file is only loaded if it's byte for byte what the game would write for the season in it. The checksum
catches damage and hand edits. Somebody who works it out again can write any season that could be played.

## What's only tested
- Whole sittings are compared word for word with the files in test/transcripts, and with the example on this
  page. They cover every command, mistyped lines, refusals, busy markets, a prize and odd files. Some wording,
  such as most of the customers' complaints, isn't checked.
- Generated games are compared with a plain model after each action (src/model.tests). That covers hours
  and the calendar, which other actions are accepted, how much dough a roll takes, and exact toughness.
- In generated seasons, a plain `blend` is compared with a model that reads the `orders` screen
  (src/blending.tests).
- In generated games, each letter is followed from one drawing of the sheet to the next, through lifts and
  loads (src/lifting.tests).
- In generated games, the printed sheet, the dough ledger and the market's takings have to add up. The market
  report has to be right about who leaves and who's new, and every week has to have an order (src/session.tests).
- On generated sheets, the apprentice leaves no gap that one of his cutters would fit. In small generated
  markets, no other sharing would have more cookies enjoyed.
- Generated seasons that are loaded afresh before every line give the same answers as unbroken ones. Sample
  files of each form have to load, and are refused when they're cut short anywhere or have any one bit changed.
- With simulated kills, power cuts and disk faults, a named season loads with every move that was
  answered, and the season beside it is untouched. Of two games at once, only one gets a name, and neither
  loses a move without saying so. The built game is also tried with a kill, pipes, links and 50 GB files.
- Files are removed, damaged, replaced and played on in generated ways, and `quit` and `load` have to warn just
  when a move would be lost (src/leaving.tests).
- With another game stuck at each of its file operations, every command is answered within five seconds, and
  with no other message (src/waiting.tests).
- Examples cover the squares that each cutter covers, reading commands, prices, who is served first, how
  far a delighted customer's order grows, when a newcomer arrives and what they order, the forecast, what
  the apprentice cuts first, and the prizes.

## Working on it
A typed line goes to src/session.stet, which has src/commands.stet read it. A move then passes through
src/keeper.stet, which keeps a named season safe, to src/season.stet and src/game.stet. The answer is worded
in src/screens.stet, src/reports.stet or src/refusals.stet. NOTES.md has the rules that have to hold.

`stet prove` proves the claims, and `stet test --scripts` runs the tests. The top of src/transcripts.tests
says how to write a transcript.
