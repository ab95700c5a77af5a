# Notes

## Open questions
None.

## Rules that must always hold
1. **A right theory wins, and only a right one,** however it's worded. Any other gets a pointer to a
   row on my bench that really refutes it, or a counterexample that's true, new and as short as
   possible.
2. **The bench never lies.** Every row is in the column where the secret puts it, and stays there.
3. **The secret doesn't change during a round, and isn't shown until the round is over.** Only the
   parts that save can get at a game's saved form, which holds it.
4. **I can always build the secret from the menus.**
5. **Phrases and hints mean what their English says.** Where a hint names a sort of phrase, such as
   likeness or variety, it means that entry in the menu.
6. **Fewer experiments make a better score,** given the same counterexamples and giving up.
7. **The line about my theory is true, and tells me only what I could work out from the bench.** It
   never names a row that my theory gets right, and says that the theory fits if, and only if,
   proposing it wouldn't give me a pointer.
8. **A key is a move only if the screen has room for the game.** Then nothing is cut off but the line
   about my theory, and the bench has two lines or more until the scorecard takes its place. Resizing,
   and pressing keys in a terminal that's too small, never change my game.
9. **Picking a word or switching desks never pulls back a bench that I've scrolled.** As a column grows
   and shrinks, it moves only to keep a marked row in sight, or to fill spare room with earlier rows
   until it shrinks again. A new answer or a resize goes to the marked row, but a spell in a terminal
   that's too small counts for nothing.
10. **Stopping and resuming, however I stop, never changes my game.** So long as saving works, I get
    the same secrets, evidence and scores as in one sitting.
11. **A best is a score that I really won with, and it never gets worse.** Unless `--new` has started
    the bests afresh, a new game never replaces the only record of a win. It waits until the bests can
    take that win, or until it has done as well on each level that the old game won.
12. **A damaged save is never played or overwritten,** and a save that fails leaves the last good one
    whole. Every save looks for damage, and so does every start with no options, even in a game that
    sets no bests. "Not saved" lasts until the damaged file is moved away or put back.
13. **A window never saves over a game that another window has open, or has changed.** One that had
    nowhere to save, or was kept out, otherwise starts saving once it can.
14. **Practice never reads or changes anything saved.**
15. **What I'm told about saving and about my best is true when I'm told it.**

## Other rules that a player would notice
- If a row is too short to have a place, "the third piece is red" fails it, and "isn't red" passes it.
  Zero is even, a lone piece is both first and last, and an order takes two separate pieces.
- A "subtler" level has a less obvious sort of rule, which needn't take more experiments.
- The row that was set aside at the first ↑ comes back even if a copied row was changed since, or Enter
  was pressed on an empty desk. Testing a row, or starting the next round, forgets it.
- While a wrong theory is being mended, the notice says whether it now gets the marked row right.
- Giving up and quitting ask first. Ctrl-C, and `q` on the scorecard, don't.
- Where room is short, the line about my theory is left out, and the bench says "(+2)" for
  "counterexample". Under 80 columns, the scorecard is one list and not two halves.
- A terminal that reports no size is taken as 80 by 24.
- A resumed game has no dialog open and no row marked, and its bench is scrolled to the top.
- `q` saves before it asks, so the quit dialog tells of that save. Closing the terminal and SIGTERM
  save the desk too. If the last save fails, standard error says why.
- Practice never says "Not saved". Its quit dialog says which `--level` to come back to.
- A game is unfinished until it reaches the scorecard, even if I've made no move in it. But a start
  that finds no terminal saves no game.
- A game begun with `--new --level N` sets its levels' bests. Only a level's line speaks of a best, and
  not the scorecard's line for the whole game.
- A damaged game doesn't stop `--scores`. After `--new` sets damaged bests aside, they start empty,
  and if I then keep my unfinished game, the levels that it has won count again.
- A folder that can't be made or reached is nowhere to save, and has no bests for a start or for
  `--scores`. One that's removed during play is made again, so its bests count as moved away.
