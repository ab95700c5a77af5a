# Guess the Secret Rule

A puzzle game that fills the terminal. A secret rule sorts rows of one to five colored shapes into
those that pass and those that fail. Test rows until you see why, and then build a theory from the
menus. You get a win or a row that proves you wrong. There are ten levels, each subtler than the
last.

    stet build
    tmp/main                        # resumes your saved game, or starts one at level 1
    tmp/main --new                  # starts over, and may have --level and --seed too
    tmp/main --level 7 --seed 42    # practice: starts later, and deals the same secrets each time
    tmp/main --scores               # prints your best scores

It needs a terminal of at least 80 columns by 20 lines, or 60 by 28. In a smaller one it says so, and
takes no key but Ctrl-C. Your game waits as it was until you make the terminal larger.

Every piece carries its color's initial, as in `R▲ B● Y■`, so you never have to tell colors apart,
and it plays just as well with `NO_COLOR=1`.

## Playing
| Where | Keys |
|-|-|
| Experiment | `1` to `9` add a piece, Backspace removes one, and Enter tests the row. `r` reverses it, and ↑ ↓ copy a row from the bench. Going down past the newest brings back the row that you were building. |
| Theory | Each menu shows its keys. ← → move between the words, and ↑ ↓ change one. `p` proposes the theory, and so does Enter after the last word. |
| Both | Tab switches between them. Page Up and Page Down scroll the bench. `g` gives up, `?` helps and `q` quits. |

For example, Tab `2` `1` `1` `t` `p` proposes that the first piece is a triangle. A theory has one
phrase, or two that are joined by "and", "or" or "or (but not both)". Phrases speak of counts,
places, order, likeness, variety, more and fewer, and even and odd, and each can be negated.

At the theory desk, a line under the notice checks your theory against the whole bench, including
rows that are scrolled out of sight:

    Your theory fits every row on the bench.
    Your theory gets rows 1, 3 and 4 wrong.

It lists each row that your theory puts in the other column, and changes with each word that you pick
and each new row. It's free, and knows only what you do, so a theory that fits may still earn a
counterexample. A long list wraps. If it would leave the bench less than two lines, it counts its
last rows, as in "and 31 more wrong.", and a larger terminal shows more of them.

As in golf, a low score is a good one. An experiment adds 1, a new counterexample adds 2, and giving
up adds 5. Finish a level within par for three stars, or within twice par for two.

## Your saved game
Each deal, experiment, counterexample, win and giving up is saved before you see it, so killing the
game takes nothing back. Your theory, your half-built row and the desk that you're at are saved with
those, and when you quit. Start with no options to carry on. Once a game has reached the scorecard,
that starts a new one.

`--new` starts a new saved game. If the old one is unfinished, it shows it and asks "Start over?".
Only `y` replaces it, and `n` or Esc resumes it. `--level` or `--seed` without `--new` is practice,
which never reads or changes anything saved.

The files are game.save and bests.save, in `$XDG_STATE_HOME/secret-rule`, or else in
`~/.local/state/secret-rule`. An `XDG_STATE_HOME` or `HOME` that isn't an absolute path counts as
unset. The files are binary, so a look won't spoil the secret, but they aren't encrypted.

## Best scores
A level's best is the lowest score that you've won it with, counting rounds that you gave up. The
whole game's best is the lowest total of one game that won all ten levels. Each win says "New best!",
or what your best is. It goes by the bests as they're saved at that moment, or if they're damaged or
out of reach, by the last that could be read.

Bests outlast `--new`. Practice sets none, and nor does a game that was begun with `--seed`.
`--scores` lists them, needs no terminal and takes no other option.

## When something goes wrong
- **Another window has the saved game.** A second one says so, and exits with 1. Practice and
  `--scores` still work, and a game that was killed blocks nothing.
- **The folder is replaced with a copy during play.** Your window goes on saving there, unless another
  has opened the copy first. Then that one keeps the game, and yours says "Not saved".
- **A save is cut short, changed or unreadable.** It's never played or overwritten. The program names
  it and exits with 1, as `--scores` does if it's the bests. `--new` keeps it under a name such as
  game.save.damaged-1, and starts afresh. If only the bests are damaged, answer `n` to keep your game.
- **The bests are damaged during play.** Your game is still saved, and quitting says so, but the screen
  says "Not saved" until they're moved away or put back. Only a new game has to wait for that, if the
  old one has the only record of a win.
- **Saving fails, or there's nowhere to save.** Play goes on, and the last good save stays whole. The
  screen says "Not saved" until a later save works. Each move that's saved tries again, and so does
  `q`.

## Limits
- A save that's a link to another folder counts as damaged.
- Putting back an older saved game during play doesn't end "Not saved". A window knows only its last
  save, and the one that it replaced.
- A window that can't save may still keep others out.
- Giving up in a copy of the save shows the secret.

## What's proved
These are proved of the game and the bests in memory. Reading keys, wording and drawing the screen,
and saving and loading the files are only tested. Except for building a rule from the menus, the
proofs don't rule out a panic.

- Every rule sorts every row as its phrases' definitions say. Those are in meaning.stet, and share no
  code with the game's version.
- A theory wins if, and only if, it sorts every possible row as the secret does.
- Any other theory gets either a pointer to a row on the bench that refutes it, or, only if there's
  no such row, a new counterexample. No shorter row is a counterexample. A pointer is to the
  shortest such row on the bench, and the earliest of those.
- Checking a theory against the bench finds just the rows that it gets wrong, lowest first and once
  each. It finds none if, and only if, proposing the theory wouldn't give a pointer.
- The row and the theory on your desks are the ones that get judged, and the answer comes back
  unchanged. A game starts at the level that it's given, and building a row or switching desks never
  changes it.
- Stepping through the bench never loses the row that was being built, and stepping past the newest
  row puts it back on the desk. While it's set aside in an open round, only testing a row loses it.
  Testing a row and starting the next round both leave no row behind.
- The bench records each row as the secret sorts it. No action on the workbench changes an open
  round's secret, or changes or loses one of its rows.
- A round that's asked to reveal its secret refuses until it's won or given up. That there's no other
  way to the secret isn't proved: see the next section.
- A secret fits its level's hint, as hints.stet reads the hint's words. It has one phrase up to level
  6 and two after that, and never names one exact piece.
- A round opens with one row that passes and one that fails. Its secret is never the last round's,
  in any wording.
- Any rule, and so any secret, can be built by picking from the menus, whatever theory was there
  before.
- Each new experiment adds exactly 1 to the level's score and the total, each counterexample 2 and
  giving up 5. A repeated row, a pointer, a win and the next round add nothing. A win leads to the
  next level, and giving up keeps the level and its score.
- Three stars mean within par, and two mean within twice par, so a better score never costs a star.
- A snapshot, which is the copy of a game that's taken for saving, resumes with the same secret, bench,
  scores, later deals, theory, half-built row and desk. A win that was a new best still is.
- Every move that changes the game changes its level, its score or whether its round is open, won or
  given up. That each such change gets saved is only tested.
- The bests that a game earns are scores that it won those levels with, and it earns one for every
  level that it won. It earns the whole game's best, which is its total, only by winning all ten.
  A game that can't set bests earns none, and no action on the workbench changes whether it can.
- Merging two sets of bests keeps the lower of each, so none is lost or gets worse.
- A win is a new best just when it's lower than the best that it's compared with, or there's none.
  That each win is compared with your saved best is only tested.

One thing is proved about the files: a save asks for the folder's lock before it writes either. That
this keeps a second window out is only tested.

## What keeps the secret from the screen's code
The compiler enforces these, and test/secrecy.sh checks that it refuses the ways to a saved form.
- An open round's secret is private to round.stet. The workbench, the game and the round that the
  screen is given can't be turned into bytes. Only their snapshots can.
- package.stet lets only one module take each snapshot or resume from it, and only save_folder.stet
  use files. It also lets only one module call each move directly.

This remains:
- The parts that save could read the secret. game.stet, app.stet, save_folder.stet and
  save_format.stet handle a snapshot, and sitting.stet and main.stet start a save. Nothing stops one
  of them from passing the secret on.
- Any of the screen's modules could learn the secret by playing a copy of the game. Four of them may
  make moves, and the others could call those four with keys of their own.
- Any module could read a `--seed` from the command line, and deal the same secrets again.
- Anyone who can read game.save can decode it.

## What's checked as it runs
The dealer tries each secret on 200 random rows, and draws again unless each column gets 30 of them.
If the secret has two phrases, it also has to differ from each phrase alone on 20. It's proved that
this leaves no secret that's the same as one of its phrases, and that the dealer picks the passing
row's reverse if that fails. That the dealer always finds a secret is only tested.

## What's only tested
- That the sentence on the screen says what the rule does. A reader that sees only the English sorts
  267 rows by every possible clause, and random rows by random theories. The fine print is tried on
  examples.
- The keys and the screen. Every clause is typed from the menus. In random games, the columns, the
  notices and the score are compared with a player's notebook after each move. What's said of a
  theory is compared with its sentence as it's edited. Keys are tried as several terminals send
  them, and the theory, its advice and the row being built on screens as narrow as 60 columns.
- The terminal's size. Games are resized at random, and have to stay the same as a twin that never
  saw a small terminal. At random sizes that are allowed, a screen has to have the same words as a
  very large one, except for a shortened list of wrong rows, and a bench of two lines or more with
  every row whole. So do the longest theories, a long secret of each level and the scorecard, at the
  smallest sizes.
- That the screen gives nothing away early. Games with different secrets and the same bench get the
  same keys, and have to look the same.
- The line about a theory. In random games at random sizes, it's compared with what the theory's
  English says of the bench, and with what proposing would do. The code that words it is given only
  the bench, the theory and the room that it has.
- That the bench stays where you scrolled it, through random editing keys at random sizes.
- That secrets are varied, that they're fair on rows that the dealer didn't try, and that a secret
  of two phrases is never just the opposite of one of them.
- That par can be made on every level, by a player who knows all of the level's secrets.
- Saving. Random games are killed, closed and resumed, and have to stay the same as a twin that's
  played in one sitting. Over several games, the bests and each win's line are compared with a
  notebook of the scores on the screen. A save is cut at every length, and changed at every byte.
- What goes wrong. On a simulated machine, a move, a win and starting over meet crashes, power cuts
  and failing disks, and several windows start at once. A script kills and resumes the built program.
- Saves that change during play. The folder is copied, removed and brought back at random under several
  windows, and the bests are cut, moved and put back. What you're told is compared with the files and
  with `--scores`.
- The scorecard and the options, including that practice saves nothing and `--seed` sets no bests.

Nothing checks that the pars suit a person, or that each level is subtler than the last.

## The code
In src/, rules.stet says what rules mean, search.stet compares two, and round.stet judges theories.
levels.stet deals secrets and game.stet keeps score. menus.stet, editor.stet and wording.stet build
a theory and put it into English, and fit.stet says which rows it gets wrong. app.stet is the
workbench's state, and view.stet draws it if terminal_size.stet says that there's room. scrolling.stet
keeps the bench where it's scrolled to.

sitting.stet resumes the game and decides when to save it. save_folder.stet has the files and their
lock, save_format.stet their bytes, and bests.stet the best scores. saved/ records the saved types,
so run `stet accept` after changing one.

meaning.stet and hints.stet say what phrases and hints promise, for the proofs. english.tests is the
reader of sentences. Keep all three apart from the code that they check.
