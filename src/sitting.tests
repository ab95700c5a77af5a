// These tests stop and resume games at random, on a fake disk.
import file_details
import system { FakeDisk, FakeEnv }
import extra/term_ui as ui
import ./helpers { peek }
import ./keyboard {
  Presses, backspace, down, enter, keys_for, left, right, tab, to_experiment, to_theory, up,
}
import ./levels { Level }
import ./rules { Rule }
import ./save_files { bests_path, game_path }

with Env = FakeEnv { vars: Map.of_pairs([("XDG_STATE_HOME", "/state")]) },
  Fs, Disk, FileInfo, FileControl = FakeDisk.new()

type Window { sitting: Sitting, session: ui.Session = ui.Session.new((80, 24)) }

// Returns the text on the screen after these keys.
fn Window.press(edit self, keys: Str) -> Text {
  @session.send_keys(keys)
  @session.render((edit provider) => with ui.View = edit provider { @sitting.show() }).text()
}

fn open_window(level: Level, seed: u64, is_new: Bool = false) -> Window {
  var window = Window { sitting: Sitting.open(App.new(level, seed, sets_bests: true), is_new) }
  _ = window.press("")
  window
}

// Rows have one piece or two, so that some are tested twice.
type Action = test_row(u8) | propose(Rule) | win | give_up | stop(Stop)
type Stop = kill | power_loss | ctrl_c
type Actions = List<Action> where it.size <= 25

// The keys do the same whatever is on the desk, which a kill may set back.
fn keys_of(action: Action, app: App) -> Text {
  if app.game.round.status is not :open { return "n" }
  match action {
    :test_row(number) => "{to_experiment(app)}{backspace.repeat(5)}{number % 100}{enter}"
    :propose(theory) => "{to_theory(app)}{keys_for(theory)}p"
    :win => "{to_theory(app)}{keys_for(peek(app.game))}p"
    :give_up => "gy"
    :stop(_) => ""
  }
}

test "a game that's stopped and resumed is the same as one sitting" (
  level: Level,
  seed: u64,
  actions: Actions,
) {
  set_time_limit(120s)
  var window = open_window(level, seed)
  var twin = Window { sitting: Sitting.practice(App.new(level, seed)) }
  for action in actions {
    if action is :stop(stop) {
      if stop is :ctrl_c { window.sitting.close() }
      if stop is :power_loss { Disk.restart(0) }
      standing = window.sitting.app.standing
      window = open_window(:roll_call, 0)
      expect window.sitting.app.standing == standing
    } else {
      _ = window.press(keys_of(action, window.sitting.app))
      _ = twin.press(keys_of(action, twin.sitting.app))
    }

    (game, twin_game) = (window.sitting.app.game, twin.sitting.app.game)
    expect (game.round, game.current, game.earlier)
      == (twin_game.round, twin_game.current, twin_game.earlier)
    expect window.sitting.saving is :saved
    if game.is_complete() { return }
  }
}

const keys_at_desks: List<Text> =
  ["1", "2", "5", "b", "r", "p", tab, enter, backspace] + [up, down, right, left]

test "closing after every key changes nothing on either desk" (keys: Presses) {
  set_time_limit(120s)
  var window = open_window(:two_locks, 5)
  var twin = Window { sitting: Sitting.practice(App.new(:two_locks, 5)) }
  for key in keys {
    _ = window.press(keys_at_desks[key % keys_at_desks.size])
    _ = twin.press(keys_at_desks[key % keys_at_desks.size])
    window.sitting.close()
    window = open_window(:roll_call, 0)
    (app, twin_app) = (window.sitting.app, twin.sitting.app)
    expect (app.draft, app.editor, app.desk) == (twin_app.draft, twin_app.editor, twin_app.desk)
  }
}

type Career = play(Action) | start_over(is_seeded: Bool)
type Careers = List<Career> where it.size <= 25

// The notebook goes by what the screen says, and not by the game's own record.
test "the bests are the lowest scores that the screen showed for a win" (steps: Careers) {
  set_time_limit(120s)
  var window = open_window(:roll_call, 0), is_seeded = false, notebook = Map<Level, Int>()
  for at, step in steps {
    match step {
      :start_over(with_seed) => {
        is_seeded = with_seed
        fresh = App.new(:roll_call, u64(at), sets_bests: not is_seeded)
        window = Window { sitting: Sitting.open(fresh, is_new: true) }
        _ = window.press("y")
      }
      :play(:stop(_)) => window = open_window(:roll_call, 0)
      :play(action) => {
        screen = window.press(keys_of(action, window.sitting.app))
        if screen.contains("Solved!") { expect_win_line(screen, is_seeded, edit notebook) }
      }
    }

    bests = saved_bests.from_both_files(SaveFolder.new())
    expect Level.all.all(level => bests.best(:level(level)) == notebook.get(level))
    if window.sitting.app.game.is_complete() { return }
  }
}

fn expect_win_line(screen: Str, is_seeded: Bool, edit notebook: Map<Level, Int>) {
  level = Level.all.first_where(level => screen.contains(level.title)) else panic("it has a title")
  header = screen.lines()[0].words().list()
  score =
    header[header.size - 5].to_int() else panic("the score comes before the par and the total")
  if is_seeded {
    expect not screen.contains("best")
  } else if notebook.get(level) is some(best) and best <= score {
    expect screen.contains(" par. Your best is {best}. ")
  } else {
    expect screen.contains(" par. New best! ")
    notebook[level] = score
  }
}

// Wins level 1, and returns what the saved game's file then holds.
fn save_a_win() -> List<u8> {
  var window = open_window(:roll_call, 1)
  expect window.press(keys_of(:win, window.sitting.app)).contains("New best!")
  Fs.files[game_path]
}

test "a game that a failed save has left in place still guards its win" {
  old_game = save_a_win()
  var window = open_window(:places, 1, is_new: true)
  Fs.free_bytes = 0
  _ = window.press("y")
  expect window.sitting.saving == :not_saved("\"{game_path}\": the disk is full")

  Fs.free_bytes = 1_000_000
  io.save("/state/secret-rule/bests.save", "scribble")
  window.sitting.close()
  expect window.sitting.saving == :not_saved("{bests_path} has been cut short or changed")
  expect Fs.files[game_path] == old_game
}

test "damaged bests that --new can't move don't start afresh, so the old game guards its win" {
  old_game = save_a_win()
  io.save("/state/secret-rule/bests.save", "scribble")
  file_details.chmod("/state/secret-rule", 0o555)
  var window = open_window(:places, 1, is_new: true)
  expect Fs.files[bests_path] == "scribble".bytes

  file_details.chmod("/state/secret-rule", 0o755)
  expect window.press("y").contains("Not saved") and Fs.files[game_path] == old_game
}
