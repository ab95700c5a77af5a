# Notes

## Open questions
None.

## Rules that must always hold
1. **A right theory wins, and only a right one.** Right means that it sorts every possible row as
   the secret does, however it's worded.
2. **A counterexample is true, new and as short as possible.**
3. **A pointer leads to a row on my bench that really refutes my theory.**
4. **The bench never lies.** Every row is in the column where the secret puts it, and stays there.
5. **The secret doesn't change during a round,** and isn't shown until the round is over.
6. **I can always build the secret from the menus.**
7. **Fewer experiments make a better score,** given the same counterexamples and giving up.
8. **A phrase means what its English says,** in a theory and in a secret.
9. **A level's hint is true of its secret.** Where it names a sort of phrase, such as likeness or
   variety, it means that entry in the menu.
10. **Whenever the game takes a key as a move, the screen has room for the bench,** and every row
    that it shows is whole.
11. **Resizing, and pressing keys in a terminal that's too small, never change my game.**
12. **Stopping and resuming, however I stop, never changes my game.** So long as saving works, I get
    the same secrets, evidence and scores as in one sitting.
13. **A best is a score that I really won with, and it never gets worse.**
14. **A damaged save is never played or overwritten,** and a save that fails leaves the last good one
    whole.
15. **Practice never reads or changes anything saved.**
16. **The line about my theory never names a row that my theory gets right.** It says that the theory
    fits if, and only if, proposing it wouldn't give me a pointer.
17. **That line tells me nothing that I couldn't work out from the bench and my theory.**
18. **Only the parts that save can get at a game's saved form,** which holds its secret.
19. **A window never saves over a game that another window has open.**
20. **What I'm told about saving and about my best is true when I'm told it.**
21. **Picking a word or switching desks never pulls back a bench that I've scrolled.**
22. **A new game never replaces the only record of a win,** unless `--new` has started the bests
    afresh.

## Other rules that a player would notice
- The empty row isn't a row, so two theories that differ only there are the same.
- A round opens with one passing and one failing row, for free. If the passing row fails when it's
  reversed, that's the failing row.
- Testing a row that's already on the bench points to it, and costs nothing.
- Going down past the newest row brings back what was on the desk when Up was first pressed, even if
  a copied row was changed since. Testing a row, or starting the next round, forgets it. Enter on an
  empty desk tests nothing, so it doesn't.
- A pointer comes before a new counterexample, even if a shorter row that isn't on the bench would
  also refute the theory.
- A counterexample costs 2, or guessing would beat testing.
- A pointer costs nothing. It's to the shortest row that refutes the theory, and the earliest of those.
- While a wrong theory is being mended, the notice says whether it now gets the marked row right.
- The line about my theory takes its room from the bench, down to the bench's last two lines. A list
  with no room ends "and N more wrong.", and the line is left out if no line is spare.
- As the bench grows and shrinks, a marked row that's in sight stays in sight, and a column that I've
  scrolled moves no further than that takes. One that has room to spare after its last row shows
  earlier rows too, until it shrinks again. A new answer or a resize goes to the marked row.
- If a row is too short to have a place, "the third piece is red" fails it, and "isn't red" passes it.
- Zero is even. A lone piece is both first and last. An order takes two separate pieces.
- "Subtler" means a less obvious sort of rule, and not one that takes more experiments, so the levels
  keep their order.
- A secret has one phrase up to level 6, and two from level 7, both of which matter. It passes and
  fails a fair share of rows, and names colors or shapes, but never one exact piece.
- Giving up shows the secret, and deals another on the same level. The level's score carries on.
- The next secret is never the one that was just shown.
- Giving up and quitting ask first. Ctrl-C, and `q` on the scorecard, don't.
- In a terminal that's large enough, nothing is cut off but the line about my theory, and
  the bench has at least two lines unless the scorecard has taken its place. Under 80 columns, the
  scorecard is one list and not two halves.
- Where the bench has no room for the word "counterexample", it says "(+2)".
- A terminal that's too small drops Ctrl-Z along with the other keys. Once it's large enough again,
  the bench is scrolled as if it had never been too small.
- A terminal that reports no size is taken as 80 by 24.
- A resumed game has no dialog open and no row marked, and its bench is scrolled to the top.
- Pressing `q` saves before it asks, so the quit dialog tells of that save. Closing the terminal and
  SIGTERM save the desk too. If the last save fails, standard error says why.
- A game is unfinished until it reaches the scorecard, even if I've made no move in it.
- A start that finds no terminal saves no game.
- `--level 1` is practice too. Practice never says "Not saved", and keeps its own quit dialog.
- A game begun with `--new --level N` sets its levels' bests. Only the level's line speaks of a best,
  and not the scorecard's line for the whole game.
- Damaged bests stop a start with no options, even of a game that can't set any. A damaged game
  doesn't stop `--scores`.
- After `--new` sets damaged bests aside, they start empty. If I then keep my unfinished game, the
  levels that it has won count again.
- A save that's damaged while I'm playing is left as it is, and the screen says "Not saved" until
  it's moved away or put back. Each save looks again, even in a game that sets no bests.
- A new game that's waiting to replace the only record of a win is saved once the bests can take that
  win, or once it has done as well on each level that the old game won.
- A folder that can't be made or reached is nowhere to save, and has no bests for a start or for
  `--scores`. A file in it that can't be read is a damaged save.
- A folder that's removed during play is made again, so its bests count as moved away, and not as out
  of reach.
- A window that had nowhere to save, or was kept out by another, starts saving once it can, but never
  over a game that another window has changed in the meantime.
