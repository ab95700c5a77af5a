# Notes

## Open questions
None.

## Rules that must always hold
1. **A right theory wins, and only a right one.** Right means that it sorts every possible row as
   the secret does, however it's worded.
2. **A counterexample is true, new and as short as possible.**
3. **A pointer leads to a row on my bench that really refutes my theory.**
4. **The bench never lies.** Every row is in the column where the secret puts it, and stays there.
5. **The secret doesn't change during a round,** and isn't shown until the round is over.
6. **I can always build the secret from the menus.**
7. **Fewer experiments always make a better score,** if the rest of my play is the same.
8. **A phrase means what its English says,** in a theory and in a secret.
9. **A level's hint is true of its secret.** Where it names a sort of phrase, such as likeness or
   variety, it means that entry in the menu.
10. **Whenever the game takes a key as a move, the screen has room for the bench,** and every row
    that it shows is whole.
11. **Resizing, and pressing keys in a terminal that's too small, never change my game.**

## Other rules that a player would notice
- The empty row isn't a row, so two theories that differ only there are the same.
- A round opens with one passing and one failing row, for free. If the passing row fails when it's
  reversed, that's the failing row.
- Testing a row that's already on the bench points to it, and costs nothing.
- Going down past the newest row brings back what was on the desk when Up was first pressed, even if
  a copied row was changed since. Testing a row, or starting the next round, forgets it. Enter on an
  empty desk tests nothing, so it doesn't.
- A pointer comes before a new counterexample, even if a shorter row that isn't on the bench would
  also refute the theory.
- A counterexample costs 2, or guessing would beat testing.
- A pointer costs nothing. It's to the shortest row that refutes the theory, and the earliest of those.
- While a wrong theory is being mended, the notice says whether it now gets the marked row right.
- If a row is too short to have a place, "the third piece is red" fails it, and "isn't red" passes it.
- Zero is even. A lone piece is both first and last. An order takes two separate pieces.
- "Subtler" means a less obvious sort of rule, and not one that takes more experiments, so the levels
  keep their order.
- A secret has one phrase up to level 6, and two from level 7, both of which matter. It passes and
  fails a fair share of rows, and names colors or shapes, but never one exact piece.
- Giving up shows the secret, and deals another on the same level. The level's score carries on.
- The next secret is never the one that was just shown.
- Giving up and quitting ask first. Ctrl-C, and `q` on the scorecard, don't.
- In a terminal that's large enough, nothing is cut off, and the bench has at least two lines unless
  the scorecard has taken its place. Under 80 columns, the scorecard is one list and not two halves.
- Where the bench has no room for the word "counterexample", it says "(+2)".
- A terminal that's too small drops Ctrl-Z along with the other keys. Once it's large enough again,
  the bench is scrolled as if it had never been too small.
- A terminal that reports no size is taken as 80 by 24.
- Nothing is saved between runs.
