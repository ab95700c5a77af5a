// What happens in a terminal that's too small, and once it's large enough again.
import ./app { App }
import ./keyboard { Presses, assorted_key, enter }
import ./player { Player }
import ./screen { expect_bench_is_readable, unwrapped }

fn refusal(size: (Int, Int)) -> Text {
  "This terminal is {size.0} by {size.1}. The game needs 80 by 20, or 60 by 28. Make it larger, or press Ctrl-C to quit."
}

// The game needs 80 by 20, or 60 by 28. This says so apart from `is_large_enough`, to check it.
pub fn is_too_small(size: (Int, Int)) -> Bool {
  (columns, lines) = size
  columns < 60 or lines < 20 or (columns < 80 and lines < 28)
}

fn is_same_game(a: App, b: App) -> Bool {
  (a.game.round, a.game.total_score(), a.draft, a.editor, a.desk, a.notice, a.dialog)
    == (b.game.round, b.game.total_score(), b.draft, b.editor, b.desk, b.notice, b.dialog)
}

test "a terminal that's too small says so, and its keys aren't kept for later" {
  var player = Player.with_seed(:two_locks, 5, (120, 15))
  expect unwrapped(player.press("")) == refusal((120, 15))
  expect unwrapped(player.press("12345{enter}gyq")) == refusal((120, 15))

  screen = player.resize((80, 24))
  expect screen.contains("Score 0") and player.app.game.round.bench.size == 2
  expect player.app.draft.is_empty() and player.app.dialog is none
  expect screen == Player.with_seed(:two_locks, 5).press("")
}

test "the game needs 80 by 20, or 60 by 28" {
  size = each((79, 27), (80, 19), (59, 40), (40, 24), (60, 20))
  var player = Player.with_seed(:two_locks, 5, size)
  expect unwrapped(player.press("")) == refusal(size)
  expect player.resize(each((80, 20), (60, 28))).contains("Why does Y● B▲ pass")
}

test "a half-built row waits while the terminal is too small" {
  var player = Player.with_seed(:two_locks, 5)
  _ = player.press("25")
  _ = player.resize((40, 24), "9{enter}")
  screen = player.resize((80, 24), enter)
  expect screen.contains("\n R▲ B▲ passes.\n") and screen.contains("Score 1")
  expect player.app.game.round.bench.size == 3
}

test "a question waits while the terminal is too small" {
  var player = Player.with_seed(:two_locks, 5)
  _ = player.press("g")
  expect unwrapped(player.resize((60, 20), "y")) == refusal((60, 20))
  screen = player.resize((80, 24))
  expect screen.contains("Give up and see the secret?") and screen.contains("Score 0")
}

// Drawn numbers lean small, so a size counts from 1 by 1, or from just under one of the limits.
type AnySize { corner: u8, columns: u8, lines: u8 }

fn AnySize.size(self) -> (Int, Int) {
  (columns, lines) = [(1, 1), (59, 27), (79, 19)][@corner % 3]
  (columns + @columns % 80, lines + @lines % 30)
}

test "a key counts only on a screen where the bench can be read" (drawn: AnySize, keys: Presses) {
  set_time_limit(120s)
  var player = Player.new(:two_locks, drawn.size())
  for key in keys {
    before = copy player.app
    screen = player.press(assorted_key(key))
    if not is_same_game(player.app, before) and player.app.dialog is none {
      expect_bench_is_readable(screen, player.app.game.round.bench)
    }
  }
}

type Step = press(u8) | resize(AnySize) | shrink_and_return(u8)
type Steps = List<Step> where it.size <= 30

test "a game goes on as if its terminal had never been too small" (steps: Steps) {
  set_time_limit(120s)
  var player = Player.new(), twin = Player.new(), size = (80, 24), twin_size = (80, 24)
  expect player.fill_bench(50) == twin.fill_bench(50)
  for step in steps {
    match step {
      :press(key) => {
        _ = player.press(assorted_key(key))
        if not is_too_small(size) { _ = twin.press(assorted_key(key)) }
      }
      :resize(drawn) => {
        size = drawn.size()
        if not is_too_small(size) { twin_size = size }
      }
      :shrink_and_return(key) => _ = player.resize((120, 15), assorted_key(key))
    }

    (screen, twin_screen) = (player.resize(size), twin.resize(twin_size))
    expect is_same_game(player.app, twin.app)
      and player.session.has_quit() == twin.session.has_quit()
    if is_too_small(size) {
      // A tiny screen has as much of the message as fits.
      shown = screen.replace("…", "").words().list().join("")
      expect refusal(size).replace(" ", "").starts_with(shown)
      expect size.0 < 20 or size.1 < 8 or unwrapped(screen) == refusal(size)
    } else {
      expect screen == twin_screen
    }
  }
}
