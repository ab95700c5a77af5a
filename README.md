# Guess the Secret Rule

A puzzle game that fills the terminal. A secret rule sorts rows of one to five colored shapes into
those that pass and those that fail. Test rows until you see why, and then build a theory from the
menus. You get a win or a row that proves you wrong. There are ten levels, each subtler than the
last.

    stet build
    tmp/main                        # starts at level 1
    tmp/main --level 7 --seed 42    # starts later, and deals the same secrets each time

It looks best in a terminal of at least 80 by 24. Every piece carries its color's initial, as in
`R▲ B● Y■`, so you never have to tell colors apart, and it plays just as well with `NO_COLOR=1`.

## Playing
| Where | Keys |
|-|-|
| Experiment | `1` to `9` add a piece, Backspace removes one, and Enter tests the row. `r` reverses it, and ↑ ↓ copy a row from the bench. |
| Theory | Each menu shows its keys. ← → move between the words, and ↑ ↓ change one. `p` proposes the theory, and so does Enter after the last word. |
| Both | Tab switches between them. Page Up and Page Down scroll the bench. `g` gives up, `?` helps and `q` quits. |

For example, Tab `2` `1` `1` `t` `p` proposes that the first piece is a triangle. A theory has one
phrase, or two that are joined by "and", "or" or "or (but not both)". Phrases speak of counts,
places, order, likeness, variety, more and fewer, and even and odd, and each can be negated.

As in golf, a low score is a good one. An experiment adds 1, a new counterexample adds 2, and giving
up adds 5. Finish a level within par for three stars, or within twice par for two.

## What's proved
- A theory wins if, and only if, it sorts every possible row as the secret does.
- Any other theory gets either a pointer to a row on the bench that refutes it, or, only if there's
  no such row, a new counterexample. No shorter row is a counterexample.
- The bench records each row as the secret sorts it, and never changes or loses one. A round's
  secret never changes, and the round doesn't give it out until it's won or given up.
- Any rule, and so any secret, can be built by picking from the menus, whatever theory was there
  before.
- Each new experiment adds exactly 1 to the total score, each counterexample 2 and giving up 5. A
  repeated row, a pointer, a win and the next round add nothing.

## What's only tested
- That each phrase means what its English says. The proofs take one definition of "passes" as given,
  for secrets and theories alike.
- Everything between you and the round: that the keys and the game pass on what you type, keep the
  same round until it's over, and show the verdicts and the columns as they were decided.
- That secrets are varied and fair, the stars, and that a pointer picks the shortest row it could.

## The code
In src/, rules.stet says what rules mean, search.stet compares two, and round.stet judges theories.
levels.stet deals secrets and game.stet keeps score. menus.stet, editor.stet and wording.stet build
a theory and put it into English. app.stet is the workbench's state, and view.stet draws it.
