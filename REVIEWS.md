# Reviews

## 2027-01-06, at dea4f8f
I found three small bugs in the program, and one false promise in README.md. I saw no wrong verdict,
score or best, and no panic.

### What I tried
I read the program's code, and played the built program through a pseudo-terminal.
- The ticket's six cases, about 9,000 random keys at nine sizes from 60 by 28 to 120 by 22, and a bench
  of 3,000 rows. The line said "fits" just when `p` gave no pointer.
- Killing and resuming, four other signals, closing the terminal, odd keys at "Start over?", and
  better, equal and worse wins.
- A save that's empty, a folder, a pipe or a link, or is cut short or replaced during play. A folder
  that's a link, or is removed or replaced during play. Two windows.
- Seven more ways for view.stet to reach the secret, in a copy of the source. One worked (bug 4).

### Bugs, worst first
1. **If the save folder is replaced during play, two windows get the game, and one loses its moves.**
   - Input: in window A, start `--new --level 7 --seed 5`, and press `25` and Enter. Replace the folder
     with a copy, as restoring a backup might: `mv secret-rule old; cp -r old secret-rule`. Start
     window B with no options. In A, test `1`. In B, test `2`, `3` and `4`. Stop both, and resume.
   - Right: README.md gives the saved game to one window at a time. So either B is refused, or the game
     is now B's and A may not save over it.
   - Seen: B says "Welcome back.", and A then saves over its game. B says "Not saved" from then on. The
     resumed score is A's 2, and B's three experiments are gone.
2. **In a narrow terminal, picking a word or pressing Tab pulls a scrolled bench back.**
   - Input: `--level 7 --seed 5` at 60 by 28. Test each piece alone, from `1` to `9`. Press Tab, and Page
     Up twice, so that the failing column shows rows 2 to 7. Press `2`.
   - Right: the column still starts at row 2. NOTES.md says that as the line comes, goes, grows or
     shrinks, "a bench that I've scrolled elsewhere isn't pulled back".
   - Seen: it shows rows 3 to the marked 11. With 55 rows, Tab took it from row 2 to rows 53 to 55. So a
     player who scrolls to a row that the line names loses it while mending the theory. It also happens
     at 66 and 70 columns. I didn't see it at 79 or more.
3. **Bests that are damaged during play get no warning until the game has a win.**
   - Input: win level 1, quit, and start over with `--new` and `y`. Cut bests.save to five bytes. Test
     `1`, and press `q`.
   - Right: "Not saved", which NOTES.md promises for a save that's damaged during play. README.md counts
     the bests as a save.
   - Seen: no warning, and "Your game is saved." The game is indeed saved, but the next start refuses
     the bests and exits with 1. After a win, the warning does show.
4. **README.md promised that only a module that may make a move can peek by playing a copy.**
   - Input: in view.stet, which may make no move, copy the `App`. Pass the copy to `dialogs.show` with
     `:give_up`, inside a new `ui.Session` that's been sent `y`. Show the copy's `revealed_secret()`.
   - Right: the compiler refuses it, or README.md lists it under what remains, as the ticket asks.
   - Seen: it checks and builds with package.stet unchanged. `--level 7 --seed 5` then opens with "the
     row has at most 1 circle and the second piece is blue" on the screen, and a score of 0.
   - The committed program leaks nothing this way. This review corrects README.md.

### For the owner to decide
- **The line doesn't always list each row,** as the ticket asks (question 1 in NOTES.md). At 60 by 28,
  with the longest theory and a pointer, it names only five: "rows 1, 7, 8, 9, 16 and 29 more wrong."
  On level 4 with a score of 1,000, it's missing altogether, and nothing says so.
- **A good game.save that's a link to another folder counts as damaged.** The start exits with 1, after
  a message about package.stet that's meant for a programmer. `--new` sets the link aside, and starts
  over without asking. A link to the whole folder works.
- **A relative `XDG_STATE_HOME` is used as it is,** so the saved game depends on where you start.

## 2027-01-06, a second review, at 00e549b
I found one new bug, in a win's line about the best. I saw no wrong verdict, score or saved best, and
no panic. The code hasn't changed since the review above, so its bugs 1 to 3 are still open.

### What I tried
I read the program's code, and played the built program where the review above didn't.
- Three whole games of ten levels, with giving up, killing and resuming. A model of my own read each
  secret and theory from its English. It agreed with 109 pointers, 12 counterexamples and their
  lengths, 30 wins, each score and win's line, and `--scores`.
- Bests that are put back, removed or damaged during play. Saves that are swapped, zeroed or
  lengthened, a limit on file size, and 100 kills during a burst of moves. A folder that's a file, a
  loop of links, or comes within reach late. Eleven odd or missing values of `XDG_STATE_HOME`.
- Ctrl-Z in a shell, followed by a resize, `bg`, `fg`, `kill`, `exit` or closing the terminal.
- The mouse, pasting, half an escape sequence, bad options, redirected input and output, other values
  of `TERM`, `NO_COLOR`, and terminals of up to 2,000 by 1,000.
- Paging through 130 rows at four sizes, and 7,200 random keys, scrolls and shrinkings. Each answer
  showed its marked row, and neither Tab nor picking a word hid one.

### Bugs
1. **A worse score is called "New best!" if the bests come back during play.**
   - Input: win level 1 with a score of 0, and stop. Start over with `--new` and `y`, and stop. Keep a
     copy of bests.save, and cut the file to five bytes. Start with `--new`, which sets it aside, and
     answer `n`. With the game still open, put the copy back. Win level 1 with a score of 3.
   - Right: "Your best is 0." README.md says that a level's best is the lowest score that you've won it
     with, and that each win is compared with your saved best.
   - Seen: "Score 3, right on par. New best!", and the same after resuming. `--scores` says 0 both
     before and after the win, so only the line is wrong.
   - It needs no damage. Make the folder a link to a disk that isn't there yet, and which has the bests
     but no game.save. Start, and then bring the disk back. "Not saved" goes at the next move, and a
     win with 3 is again "New best!" against a saved 0.
   - It goes the other way too. Move bests.save away during a new game, and win with 3. The line says
     "Your best is 0.", and `--scores` says 3.

### For the owner to decide
- **One more experiment can make a better score,** though rule 7 in NOTES.md says that fewer always do
  if the rest of the play is the same. With `--level 7 --seed 5`, test `25`, and press Tab, `221bp`, Home
  and `1131c2221bp`. That wins with 3. Test `14` as well before the Tab, and the same keys win with 2,
  since the counterexample becomes a free pointer. The prices look deliberate, so the rule may just
  promise too much.
- **With damaged bests, "Your game isn't saved." may be true or false.** Resume a game that has a win,
  cut bests.save short, test two rows and quit. The dialog and standard error both say it, but both
  rows are there after `--new` and `n`. Cut the file while "Start over?" is showing and answer `n`,
  and the two rows are really lost, though game.save is sound.
- **Putting back an older copy of a damaged game.save doesn't end "Not saved".** NOTES.md says that it
  lasts until the save is "moved away or put back". A copy from two moves earlier didn't count, and
  the screen doesn't say why.
- **A window that can't save may still keep others out.** Start while the folder is out of reach, bring
  it back with a game in it, and test a row. That window rightly says "Not saved". A second is told
  "The saved game is open in another window.", though no window is playing it.
- **A copy of the save gives the secret away with no decoding.** Resume the copy under another
  `XDG_STATE_HOME`, and give up there. The real game can then be won with 0, which sets a best.
