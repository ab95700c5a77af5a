# Guess the Secret Rule

This is a puzzle game for the terminal, about finding things out by experiment. A secret rule sorts
rows of one to five colored shapes into those that pass and those that fail. You test rows until you
see why, and then build a theory from menus. You either win, or get a row that proves you wrong.
There are ten levels, and the rules get subtler as you go.

    stet build
    tmp/main             # resumes your saved game, or starts one at level 1
    tmp/main --new       # starts over, and may have --level and --seed too
    tmp/main --level 7   # practices a level, and saves nothing
    tmp/main --scores    # prints your best scores

The game needs 80 columns by 20 lines, or 60 by 28. In a smaller terminal it waits, and takes no key
but Ctrl-C. Each piece carries its color's initial, so `R▲` is a red triangle. You never have to
tell colors apart, and `NO_COLOR=1` works too.

## A first round
1. Run `tmp/main --level 2 --seed 1`. A seed deals the same secrets each time. The hint says "It's
   all about one place in the row.", and the game asks "Why does B▲ B▲ pass, when R▲ R● B● Y▲
   fails?"
2. Perhaps the row has to start with blue. Press `5` `2` to build `B▲ R▲`, and Enter to test it. The
   game says "B▲ R▲ passes.", and adds the row to the *bench*, where your evidence collects.
3. Press Tab for the theory desk, and `2` `1` `1` `b` to pick "the first piece is blue". Press `p`
   to propose it. You get a counterexample:

       ╭ ✓ Passes ────────────────────────────╮╭ ✗ Fails ─────────────────────────────╮
       │  1 B▲ B▲           given             ││  2 R▲ R● B● Y▲     given             │
       │  3 B▲ R▲                             ││ →4 B●              counterexample    │
       ╰──────────────────────────────────────╯╰──────────────────────────────────────╯
        Counterexample (+2): B● fails, but your theory says it passes.
        Your theory gets row 4 wrong.

4. Look again: both passing rows have a triangle second. Press `2` `2` `1` `t` for "the second piece
   is a triangle", and then `p`. You win, with "★ ★ ★  Score 3, 2 under par". Press `n` for the next
   level, or `q` and `y` to quit.

## How to play
| Where | Keys |
|-|-|
| Experiment | `1` to `9` add a piece, Backspace removes one, `r` reverses the row, and Enter tests it. ↑ and ↓ copy a row from the bench, and going down past the newest brings yours back. |
| Theory | Each menu shows its keys. ← and → move between the words, and ↑ and ↓ change one. `p` proposes the theory, and so does Enter after the last word. |
| Both | Tab switches desks. Page Up and Page Down scroll the bench. `g` gives up, `?` helps and `q` quits. |

A round opens with two free rows, one that passes and one that fails. If the first fails when it's
reversed, that's the second.

A theory has one phrase, or two that are joined by "and", "or" or "or (but not both)". Phrases speak
of counts, places, order, likeness, variety, more and fewer, and even and odd, and each can be
negated. A secret has one phrase up to level 6, and after that two, which both matter. It passes and
fails a fair share of rows, names colors or shapes but never one exact piece, and is never the
secret that you were just shown.

Your theory wins if it sorts every possible row as the secret does, however it's worded. If the
bench already refutes it, the game points to the shortest row there that does, and the earliest of
those. Otherwise you get a new counterexample, as short as possible. While you edit a theory, a line
lists the rows on the bench that it gets wrong. If the list would leave the bench less than two
lines, it ends with a count, as in "and 31 more wrong."

As in golf, a low score is a good one. An experiment adds 1, and a counterexample adds 2. Pointers,
the line about your theory and testing a row again are free. Giving up adds 5, shows the secret and
deals another on the same level, where your score carries on. Finish within par for three stars, or
within twice par for two.

## Saving and best scores
Each deal, experiment, counterexample, win and giving up is saved before you see it, so killing the
game takes nothing back. Both desks are saved with those, and when you quit. A start with no options
carries on, or begins a new game if the last one reached the scorecard. `--new` asks before it
replaces an unfinished game, and `n` or Esc keeps it. `--level` or `--seed` without `--new` is
practice, which never reads or changes anything saved.

A level's best is the lowest score that you've won it with, counting rounds that you gave up. The
whole game's best is the lowest total of one game that won all ten levels. Each win says "New
best!", or what your best is. It goes by the bests as they're saved just then, or by the last that
could be read. Bests outlast `--new`, and a game begun with `--seed` sets none. `--scores` needs no
terminal, and takes no other option.

The files are game.save and bests.save, in `$XDG_STATE_HOME/secret-rule`, or else in
`~/.local/state/secret-rule`. An `XDG_STATE_HOME` or `HOME` that isn't an absolute path counts as
unset. The files are binary, so a look won't spoil the secret.

- **Only one window has the saved game.** A second says so and exits with 1, but practice and
  `--scores` still work, and a game that was killed blocks nothing. If the folder is replaced with a
  copy, your window goes on saving there, unless another has opened the copy first.
- **A save that's cut short, changed or unreadable is damaged.** The program names it and exits with
  1, as `--scores` does if it's the bests. `--new` keeps it under a name such as
  game.save.damaged-1, and starts afresh. If only the bests are damaged, answer `n` to keep your
  game.
- **If saving fails, or there's nowhere to save, play goes on.** The screen says "Not saved" until a
  later move, or `q`, saves successfully. If just the bests are damaged during play, your game is
  still saved, unless it's a new one that would replace the only record of a win.

## Limits
- A save that's a link to another folder counts as damaged.
- Putting back an older saved game during play doesn't end "Not saved". A window knows only its last
  save, and the one that it replaced.
- A window that can't save may still keep others out.
- The saves aren't encrypted. Anyone who can read game.save can decode it, and giving up in a copy
  shows the secret.

## What's proved
These are proved of the game and the bests in memory. Except for building a rule from the menus, the
proofs don't rule out a panic.

- Every rule sorts rows as the separate definitions in meaning.stet say, and any rule can be built
  from the menus.
- The row and the theory on your desks are the ones that get judged. Wins, pointers and
  counterexamples are as described above, and checking a theory against the bench finds just the
  rows that it gets wrong.
- The bench records each row as the secret sorts it. No action on the workbench changes an open
  round's secret or loses one of its rows, and the round refuses to reveal its secret until it's
  over.
- A secret fits its level's hint, as hints.stet reads it, and has the right number of phrases. It
  never names one exact piece or repeats the last round's. A round opens with a passing and a
  failing row.
- Each move adds exactly its price to the score, and the stars follow par.
- Stepping through the bench never loses the row that you were building.
- The copy of a game that's taken for saving resumes with the same secret, bench, scores, later
  deals and desks.
- The bests that a game earns are scores that it won with, and one that can't set bests earns none.
  Merging bests keeps the lower of each, and a win is a new best just when it beats the one that
  it's compared with, or there's none.

One thing is proved about the files: a save asks for the folder's lock before it writes either.

That a secret is fair is checked at each deal, on 200 random rows. Each column has to get 30 of
them, and a secret of two phrases has to differ from each phrase alone on 20.

## What's only tested
- Reading keys, the options, the English of each rule and everything on the screen are only tested.
  Random games are compared with a player's notebook, and are resized and scrolled. Games with
  different secrets and the same bench have to look the same.
- So are saving and loading the files, keeping a second window out, and comparing each win with your
  saved best. The tests kill and resume games, damage and move their saves, and simulate power cuts
  and failing disks.
- It's only tested that the dealer always finds a secret, that secrets are varied and fair on other
  rows, and that a player who knows all of a level's secrets can make par.

Nothing checks that the pars suit a person, or that each level is subtler than the last.

## What keeps the secret from the screen's code
An open round's secret is private to round.stet, and only a game's snapshot can be turned into
bytes. package.stet lets just one module take or resume each snapshot, call each move directly, or
use files. The compiler enforces this, and test/secrecy.sh checks that it refuses the ways to a
saved form.

It isn't proved that there's no other way to the secret. The modules that handle a snapshot or start
a save could pass it on. The screen's modules could play a copy of the game, and any module could
read a `--seed` and deal the same secrets again.

## The code
| For | Look in src/ at |
|-|-|
| Rules | rules.stet says what they mean, search.stet compares two, and wording.stet puts them into English. |
| The game | levels.stet deals secrets, round.stet judges theories, game.stet keeps score, and bests.stet has the best scores. |
| The workbench | app.stet is its state. menus.stet and editor.stet build a theory, and fit.stet says which rows it gets wrong. |
| The screen | view.stet draws it with the `_view` modules and dialogs.stet, if terminal_size.stet says that there's room. layout.stet has the padding, and scrolling.stet decides when the bench moves. |
| Saving | sitting.stet decides when to save, saved_bests.stet which wins count, and save_status.stet says how a save went. save_location.stet finds the folder, and save_folder.stet has its files, with the parts folder_lock.stet and this_window.stet. save_format.stet has their bytes. |
| Proofs | meaning.stet and hints.stet say what phrases and hints promise. buildable.stet proves that the menus can build any rule. |
| Tests | Each .tests file is named for its module or subject. They share keyboard.tests for keys, player.tests to type at the view, screen.tests to read it, machine.tests to run main, save_files.tests for saves, and helpers.tests for rows and rules. |

Keep meaning.stet, hints.stet, english.tests and the tests' other models apart from the code that
they check. saved/ records the saved types, so run `stet accept` after changing one.
