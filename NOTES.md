# Notes

## Open questions
- **Is the empty row a row?** We assume not, so two theories that differ only there are the same.
- **A wrong theory can be owed both a pointer and a new row. Which does it get?** The pointer, even
  if a shorter row that isn't on the bench would also refute it. So theories can't be used to fish
  for rows while the evidence already rules them out.

## Rules that must always hold
1. **A right theory wins, and only a right one.** Right means that it sorts every possible row as
   the secret does, however it's worded.
2. **A counterexample is true, new and as short as possible.**
3. **A pointer leads to a row on my bench that really refutes my theory.**
4. **The bench never lies.** Every row is in the column where the secret puts it, and stays there.
5. **The secret doesn't change during a round,** and isn't shown until the round is over.
6. **I can always build the secret from the menus.**
7. **Fewer experiments always make a better score.**
