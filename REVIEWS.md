# Reviews

## 2027-01-07, at cc0da7c
**No bug found.**

Tried on the built game:
- 1,500 random seasons (252,000 moves) against a separate model of the rules. They agreed on refusals, cuts, the
  apprentice, toughness, takings and next week's orders, and on 8,600 plain blends that held scraps back. One
  season in five was saved, and now and then killed and loaded.
- The 16 given cases, and the opening screen's first moves on 3,000 seeds.
- Odd lines (tabs, CR LF, NUL, accents, huge numbers, 300 MB), odd names, the seed's limits, and the game piped
  into itself.
- Files cut at every length, doubled, nested, or with illegal moves under a correct checksum. All were refused.
- A file or its folder removed, moved or swapped for a copy during play, and a file swapped for a link or a pipe.
  No other season was harmed.
- 200 kills while moves were being written, and 100 races each for one name and for one season. No answered move
  was lost without a warning.
- A season of 200,000 moves, which plays, saves and loads in under a second.

Not tried: real power cuts, a full disk, and files that the player has no right to read or write.

### For the owner to decide
Both follow NOTES.md as it's written.

1. **Should `quit` and `load` check that the season's file is still good?** Type `save bob`, `save ann` and `mix`,
   cut `seasons/ann.stall` short from outside, and type `load bob`. The game drops the only good copy of ann
   without a word. `quit` does the same after the file is removed. Only a move or `save ann` notices.
2. **May the bowl soften tough scraps?** With `--seed 1`, type `mix`, `roll 4`, `bake`, `reroll`, `bake`, `sleep`,
   `reroll` and `bake`, which leaves 4 scraps at toughness 23. Then `roll`, `bake` and `reroll` put those same scraps
   in a sheet of toughness 12, because they shared the bowl with 44 soft ones. No toughness is lost overall, but
   SPEC.md's "Rerolling never makes dough more tender" holds for the bowl as a whole, and not for each square.

## 2027-01-07, at 83c9e65
**No bug found.** This second review looked where the first didn't.

Tried on the built game:
- 3,015 runs of a sitting that loads, saves, moves and lists, with a fault injected at each file call in turn: a full
  disk, denied access, a read-only disk or an I/O error, once or from then on, or a kill. No answered move was lost
  without a warning, no other season was harmed, and every saved season could be played on afterwards.
- A real limit on file size, reached at the sixth market. The game warned and stayed open, and the file still loaded.
- 300 whole seasons by a bot that sees only the screens. Its 34,000 cuts covered just the squares that `cutters`
  draws, each market paid the regulars what `orders` had forecast, and the prizes matched the till. It won gold 170
  times. In all 656 blends that held scraps back, that regular's cutter fitted on the sheet.
- A real terminal, with Ctrl-C, Ctrl-D, half a line and a hang-up. Also closed input, and closed or full output.
- `seasons` as a link, a dangling link or a plain file, with names in it that aren't UTF-8, and with hard links. A
  working folder that was removed, and a season whose line endings had been changed, which is refused.
- Listing 5,000 finished seasons (1.3 s), and 5,000 moves that were each written (2.5 s).

Not tried: real power cuts, network drives, and a folder that two users share. Denied access and the full disk
were injected errors, and not real ones.

### For the owner to decide
The first review's two questions are still open. These follow NOTES.md as it's written, too.

3. **Should `save` give up when another game is stuck?** Suspend one game in the instant that it's writing
   `save ann`, and type `mix` and `save bob` in a second. The second waits for as long as the first is suspended, and
   interrupting it loses its season. After 10 seconds it prints the library's `waiting for the lock on seasons/…`,
   which goes on about WASI. It's rare: the first game had to be stopped by a tracer to hit that instant.
4. **Should cuts keep their letters after a `lift`?** With `--seed 1`, type `mix`, `roll`, `fill`, `lift a` and
   `lift b`. That lifts the cuts that were first drawn as A and C, because the later letters all move up. The sheet is
   redrawn in between, but a player who types ahead lifts the wrong cut, and `undo` then lifts yet another.
   Stamping it again is free.

## The owner's answers
All four questions above are settled, and NOTES.md has the rules. The answer to each is yes: `quit` and `load` check
the file, the bowl may soften tough scraps, `save` gives up after five seconds, and cuts keep their letters.
