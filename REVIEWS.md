# Reviews

## 2027-01-07, at cc0da7c
**No bug found.**

Tried on the built game:
- 1,500 random seasons (252,000 moves) against a separate model of the rules. They agreed on refusals, cuts, the
  apprentice, toughness, takings and next week's orders, and on 8,600 plain blends that held scraps back. One
  season in five was saved, and now and then killed and loaded.
- The 16 given cases, and the opening screen's first moves on 3,000 seeds.
- Odd lines (tabs, CR LF, NUL, accents, huge numbers, 300 MB), odd names, the seed's limits, and the game piped
  into itself.
- Files cut at every length, doubled, nested, or with illegal moves under a correct checksum. All were refused.
- A file or its folder removed, moved or swapped for a copy during play, and a file swapped for a link or a pipe.
  No other season was harmed.
- 200 kills while moves were being written, and 100 races each for one name and for one season. No answered move
  was lost without a warning.
- A season of 200,000 moves, which plays, saves and loads in under a second.

Not tried: real power cuts, a full disk, and files that the player has no right to read or write.

### For the owner to decide
Both follow NOTES.md as it's written.

1. **Should `quit` and `load` check that the season's file is still good?** Type `save bob`, `save ann` and `mix`,
   cut `seasons/ann.stall` short from outside, and type `load bob`. The game drops the only good copy of ann
   without a word. `quit` does the same after the file is removed. Only a move or `save ann` notices.
2. **May the bowl soften tough scraps?** With `--seed 1`, type `mix`, `roll 4`, `bake`, `reroll`, `bake`, `sleep`,
   `reroll` and `bake`, which leaves 4 scraps at toughness 23. Then `roll`, `bake` and `reroll` put those same scraps
   in a sheet of toughness 12, because they shared the bowl with 44 soft ones. No toughness is lost overall, but
   SPEC.md's "Rerolling never makes dough more tender" holds for the bowl as a whole, and not for each square.
