# Reviews

## 2027-01-06, at dea4f8f
I found three small bugs in the program, and one false promise in README.md. I saw no wrong verdict,
score or best, and no panic.

### What I tried
I read the program's code, and played the built program through a pseudo-terminal.
- The ticket's six cases, about 9,000 random keys at nine sizes from 60 by 28 to 120 by 22, and a bench
  of 3,000 rows. The line said "fits" just when `p` gave no pointer.
- Killing and resuming, four other signals, closing the terminal, odd keys at "Start over?", and
  better, equal and worse wins.
- A save that's empty, a folder, a pipe or a link, or is cut short or replaced during play. A folder
  that's a link, or is removed or replaced during play. Two windows.
- Seven more ways for view.stet to reach the secret, in a copy of the source. One worked (bug 4).

### Bugs, worst first
1. **If the save folder is replaced during play, two windows get the game, and one loses its moves.**
   - Input: in window A, start `--new --level 7 --seed 5`, and press `25` and Enter. Replace the folder
     with a copy, as restoring a backup might: `mv secret-rule old; cp -r old secret-rule`. Start
     window B with no options. In A, test `1`. In B, test `2`, `3` and `4`. Stop both, and resume.
   - Right: README.md gives the saved game to one window at a time. So either B is refused, or the game
     is now B's and A may not save over it.
   - Seen: B says "Welcome back.", and A then saves over its game. B says "Not saved" from then on. The
     resumed score is A's 2, and B's three experiments are gone.
2. **In a narrow terminal, picking a word or pressing Tab pulls a scrolled bench back.**
   - Input: `--level 7 --seed 5` at 60 by 28. Test each piece alone, from `1` to `9`. Press Tab, and Page
     Up twice, so that the failing column shows rows 2 to 7. Press `2`.
   - Right: the column still starts at row 2. NOTES.md says that as the line comes, goes, grows or
     shrinks, "a bench that I've scrolled elsewhere isn't pulled back".
   - Seen: it shows rows 3 to the marked 11. With 55 rows, Tab took it from row 2 to rows 53 to 55. So a
     player who scrolls to a row that the line names loses it while mending the theory. It also happens
     at 66 and 70 columns. I didn't see it at 79 or more.
3. **Bests that are damaged during play get no warning until the game has a win.**
   - Input: win level 1, quit, and start over with `--new` and `y`. Cut bests.save to five bytes. Test
     `1`, and press `q`.
   - Right: "Not saved", which NOTES.md promises for a save that's damaged during play. README.md counts
     the bests as a save.
   - Seen: no warning, and "Your game is saved." The game is indeed saved, but the next start refuses
     the bests and exits with 1. After a win, the warning does show.
4. **README.md promised that only a module that may make a move can peek by playing a copy.**
   - Input: in view.stet, which may make no move, copy the `App`. Pass the copy to `dialogs.show` with
     `:give_up`, inside a new `ui.Session` that's been sent `y`. Show the copy's `revealed_secret()`.
   - Right: the compiler refuses it, or README.md lists it under what remains, as the ticket asks.
   - Seen: it checks and builds with package.stet unchanged. `--level 7 --seed 5` then opens with "the
     row has at most 1 circle and the second piece is blue" on the screen, and a score of 0.
   - The committed program leaks nothing this way. This review corrects README.md.

### For the owner to decide
- **The line doesn't always list each row,** as the ticket asks (question 1 in NOTES.md). At 60 by 28,
  with the longest theory and a pointer, it names only five: "rows 1, 7, 8, 9, 16 and 29 more wrong."
  On level 4 with a score of 1,000, it's missing altogether, and nothing says so.
- **A good game.save that's a link to another folder counts as damaged.** The start exits with 1, after
  a message about package.stet that's meant for a programmer. `--new` sets the link aside, and starts
  over without asking. A link to the whole folder works.
- **A relative `XDG_STATE_HOME` is used as it is,** so the saved game depends on where you start.
