// A player who types at the view, with no terminal, and gets its screen back.
import extra/term_ui as ui
import extra/tui
import ./app { App }
import ./helpers { peek }
import ./keyboard { enter, keys_for, tab }
import ./levels { Level }
import ./save_status { Saving }
import ./screen {
  bench_height, expect_bench_is_readable, fit_lines, fit_on, rows_named, sorted_words,
}
import ./view

pub const failed_save = Saving.not_saved("the disk is full")

pub data Player { app: App, session: ui.Session, saving: Saving = :practice }

// On the default level, the secret is that the second piece is a triangle.
pub fn Player.new(level: Level = :places, size: (Int, Int) = (80, 24)) -> Player {
  Player.with_seed(level, 1, size)
}

pub fn Player.with_seed(level: Level, seed: u64, size: (Int, Int) = (80, 24)) -> Player {
  Player { app: App.new(level, seed), session: ui.Session.new(size) }
}

pub fn Player.frame_after(edit self, keys: Str) -> tui.Frame {
  @session.send_keys(keys)
  @session.render((edit provider) => with ui.View = edit provider { view.show(edit @app, @saving) })
}

// Returns the text on the screen after these keys.
pub fn Player.press(edit self, keys: Str) -> Text { @frame_after(keys).text() }

// Returns the text on a screen of this size, after these keys. They arrive with the resize, before
// anything has been drawn at the new size.
pub fn Player.resize(edit self, size: (Int, Int), keys: Str = "") -> Text {
  @session.resize(size)
  @press(keys)
}

// Tests different rows of five pieces, of which a third pass.
pub fn Player.fill_bench(edit self, count: Size) -> Text {
  var keys = ""
  for n in 0..count { keys.add("{n / 9 % 9 + 1}{n % 9 + 1}{n / 81 + 1}11{enter}") }
  @press(keys)
}

// Wins the open round, and every level after it.
pub fn Player.win_the_rest(edit self) -> Text {
  loop {
    screen = @press("{tab}{keys_for(peek(@app.game))}p")
    if @app.game.is_complete() { return screen }
    _ = @press("n")
  }
}

// Adds 5 to the score each time, faster than the keys would.
pub fn Player.give_up_often(edit self, times: Size) {
  for _ in 0..times {
    @app.give_up()
    @app.start_next_round()
  }
}

// After these keys, the screen says all that it would in a very large terminal.
pub fn Player.expect_nothing_is_cut(edit self, keys: Str) {
  screen = @press(keys)
  var roomy = Player { app: @app, session: ui.Session.new((160, 40)), saving: @saving }
  var whole = roomy.press("")
  if @app.dialog is none and fit_on(screen).ends_with(" more wrong.") {
    // The list of wrong rows may count its last ones, once the bench has no more lines to give.
    ((named, more), (wrong, _)) = (rows_named(screen), rows_named(whole))
    expect bench_height(screen) == 2
      and wrong.starts_with(named)
      and named.size + more == wrong.size
    whole = whole.replace(fit_lines(whole).join("\n "), fit_on(screen))
  }

  expect sorted_words(screen, @app.dialog) == sorted_words(whole, @app.dialog)
  expect not screen.replace("a row passes when…", "").contains("…")
  if @app.dialog is none and not @app.game.is_complete() {
    expect_bench_is_readable(screen, @app.game.round.bench)
  }
}
