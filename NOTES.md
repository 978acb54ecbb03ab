# Notes

## Open questions
- **Is blending a way of making dough more tender?** The spec allows blending, and says that rerolling
  never softens dough. A blend is tenderer than its scraps alone, but the fresh dough pays for that:
  the toughness is shared out by weight and rounded up, so none of it is ever lost.
- **Does a night's rest soften scraps?** Real dough relaxes, but the spec says that scraps remember
  their handling. Here they keep all their toughness, and dry out a little more.
- **Does the game end, and is it saved?** The spec doesn't say. It's a season of six weeks, played in
  one sitting, and nothing is written to disk.

## Rules that must always hold
1. No two cookies share a square of dough, and none hangs off the sheet, whether I place them or the
   apprentice does.
2. Every square of dough that I mix ends up in a cookie, the scrap bowl or the trash. None appears,
   and none vanishes.
3. Rerolling never makes my dough more tender. Nor can I get rid of toughness by blending scraps or
   saving them overnight.
4. No cookie is sold twice, and a customer only gets the shape they ordered, and no more than they
   ordered.
5. Pleasing a customer never costs me their order, and letting one down never earns me a bigger one.
6. A command that's refused costs me nothing: no dough, no money and no time.
