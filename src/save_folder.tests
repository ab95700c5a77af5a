import file_details
import system { FakeDisk, FakeEnv }
import ./helpers { peek }
import ./menus { choices_of }
import ./save_files { bests_path, contents_for, game_path }

with Env = FakeEnv { vars: Map.of_pairs([("XDG_STATE_HOME", "/state")]) },
  Fs, Disk, FileInfo, FileControl = FakeDisk.new()

fn game_of(seed: u64) -> App { App.new(:places, seed) }

fn save(folder: SaveFolder, seed: u64) -> Saving { folder.save_game(game_of(seed), Bests.new()) }

fn holds_game(seed: u64) -> Bool { Fs.files.get(game_path) == contents_for(game_of(seed)) }

fn stopped_by(obstacle: Obstacle) -> Saving { :not_saved(obstacle.reason) }

test "the folder is under XDG_STATE_HOME, or else under the home folder" {
  Env.vars["HOME"] = "/home/ann"
  folder = SaveFolder.new()
  expect save(folder, 1) == :saved
  expect Fs.files.keys() == [game_path]

  if each(true, false) {
    Env.vars["XDG_STATE_HOME"] = ""
  } else {
    _ = Env.vars.swap_remove("XDG_STATE_HOME")
  }

  expect save(SaveFolder.new(), 1) == :saved
  expect Fs.files.has("/home/ann/.local/state/secret-rule/game.save")
}

const not_absolute: List<Text?> = [none, "", "a", ".", "./a", "../a", "a/b", "~", "~/a", " ", " /a"]

test "the folder is under the first of those that's an absolute path, and never anywhere else" {
  (state, home) = (each(not_absolute + ["/state"]), each(not_absolute + ["/home/ann"]))
  Env.vars.clear()
  if state is some(value) { Env.vars["XDG_STATE_HOME"] = value }
  if home is some(value) { Env.vars["HOME"] = value }

  folder = SaveFolder.new()
  has_place = state == "/state" or home == "/home/ann"
  expect save(folder, 1) == if has_place { :saved } else { stopped_by(:no_home) }
  if state == "/state" {
    expect Fs.files.keys() == [game_path]
  } else if home == "/home/ann" {
    expect Fs.files.keys() == ["/home/ann/.local/state/secret-rule/game.save"]
  } else {
    expect Fs.files.is_empty()
  }
}

test "with no home there's no saved game, and nowhere to save" {
  Env.vars.clear()
  folder = SaveFolder.new()
  expect folder.load_game() is none
  expect save(folder, 1) == stopped_by(:no_home)
}

test "only one window has the folder at a time" {
  (first, second) = (SaveFolder.new(), SaveFolder.new())
  with ThisWindow = WindowState {} {
    first.hold()
    first.hold()
    with ThisWindow = WindowState {} {
      expect second.hold() fails Obstacle.other_window
      expect save(second, 2) == stopped_by(:other_window)
    }
  }

  second.hold()
}

test "a folder that was removed is made again, and locked" {
  folder = SaveFolder.new()
  expect save(folder, 1) == :saved
  io.remove_tree("/state")
  expect save(folder, 2) == :saved
  expect holds_game(2)
  with ThisWindow = WindowState {} { expect SaveFolder.new().hold() fails Obstacle.other_window }
}

test "a window that had nowhere to save starts saving, but not over another's game" {
  io.save("/state", "a file is in the way")
  late = SaveFolder.new()
  expect late.load_game() is none
  expect save(late, 1) == :not_saved(`"/state/secret-rule": it isn't a folder`)

  io.remove("/state")
  other = SaveFolder.new()
  with ThisWindow = WindowState {} { expect save(other, 2) == :saved }
  expect save(late, 1) == stopped_by(:other_game)
  expect holds_game(2)

  io.remove("/state/secret-rule/game.save")
  expect save(late, 1) == :saved
  expect holds_game(1)
}

test "a save that's damaged during play isn't overwritten" {
  folder = SaveFolder.new()
  expect save(folder, 1) == :saved
  io.save("/state/secret-rule/game.save", "scribble")
  expect save(folder, 2) == stopped_by(:other_game)
  expect folder.load_game() fails Damaged { file: :game, path: "/state/secret-rule/game.save", .. }
  expect Fs.files[game_path] == "scribble".bytes
}

test "a save that can't be read is damaged, but a folder that can't be reached has none" {
  folder = SaveFolder.new()
  expect save(folder, 1) == :saved
  file_details.chmod("/state/secret-rule/game.save", 0)
  expect folder.load_game() fails Damaged { file: :game, .. }
  file_details.chmod("/state", 0)
  expect folder.load_game() is none
}

test "whichever step of a save fails, a whole game is left, and the next save works" {
  folder = SaveFolder.new()
  expect save(folder, 1) == :saved
  Fs.failing_changes = [each(0..8)]
  _ = save(folder, 2)
  expect holds_game(1) or holds_game(2)

  Fs.failing_changes = []
  expect save(folder, 3) == :saved
  expect holds_game(3)
}

fn won_game() -> App {
  var app = App.new(:roll_call, 1, sets_bests: true)
  :single(clause) = peek(app.game) else panic("the first level's secret has one phrase")
  for choice in choices_of(clause) { app.editor.pick(choice) }
  app.propose()
  app
}

test "a win whose best can't be written is saved with its game" {
  io.make_folders("/state/secret-rule")
  io.save("/state/secret-rule/bests.save", save_format.encode(Bests.new()))
  file_details.chmod("/state/secret-rule/bests.save", 0o444)
  folder = SaveFolder.new()
  expect folder.save_game(won_game(), Bests.new())
    == :only_game_saved("\"{bests_path}\": access is denied")
  expect folder.load_game()?.wins() == won_game().wins()
}
