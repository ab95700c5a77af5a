// These tests replace the save folder while windows are open.
import server/scenarios { CommandResult, HostProcess, read_file_bytes, run_command, write_file }
import ./keyboard { enter }
import ./machine {
  is_folder, move, on_a_new_machine, open, press, quit, saved_files, seven, shows_as_saved,
  words_on,
}
import ./save_files { folder_path, game_path }

// This is `mv secret-rule old; cp -r old secret-rule`.
fn replace_folder_with_copy() {
  files = saved_files()
  move(folder_path, "/state/old")
  restore_folder(files)
}

fn restore_folder(files: Map<Text, List<u8>>) {
  for path, contents in files {
    if path.starts_with(folder_path) { write_file(path, contents) }
  }
}

test "a window that has opened a copy of the folder keeps the saved game" with scenarios {
  on_a_new_machine(() => {
    first = open(seven)
    _ = press(first, "25{enter}")
    replace_folder_with_copy()
    second = open()
    expect words_on(second).contains("Welcome back.") and words_on(second).contains("Score 1 Par")

    before = saved_files()
    screen = press(first, "1{enter}")
    expect screen.contains("Score 2 Par") and screen.contains("Not saved")
    expect saved_files() == before
    for key in 2..=4 {
      expect shows_as_saved(press(second, "{key}{enter}"), "Score {key} Par")
    }

    for window in each([first, second], [second, first]) { quit(window) }
    expect not second.terminal_output().contains("Not saved")
    resumed = words_on(open())
    expect ["Score 4 Par", "4 R▲ |", "5 R■ |", "6 B● |"].all(text => resumed.contains(text))
  })
}

test "a window that was kept out saves again, once the other has quit without a move"
    with scenarios {
  on_a_new_machine(() => {
    first = open(seven)
    _ = press(first, "25{enter}")
    replace_folder_with_copy()
    second = open()
    expect press(first, "1{enter}").contains("Not saved")
    quit(second)
    expect shows_as_saved(press(first, "2{enter}"), "Score 3 Par")
    first.signal(:kill)
    expect words_on(open()).contains("Score 3 Par")
  })
}

test "a copy of the folder that no other window has opened is saved to, and locked" with scenarios {
  on_a_new_machine(() => {
    first = open(seven)
    _ = press(first, "25{enter}")
    replace_folder_with_copy()
    expect shows_as_saved(press(first, "1{enter}"), "Score 2 Par")
    expect run_command("")
      == CommandResult { exit_code: 1, stderr: "The saved game is open in another window.\n" }
    first.signal(:kill)
    expect words_on(open()).contains("Score 2 Par")
  })
}

type Change = copy_folder | remove_folder | bring_back(u8) | kill(u8)

// After the change, another window may start. Then each window tests a row, from the `first` on.
type Turn { change: Change, is_quiet: Bool, first: u8 }
type Turns = List<Turn> where it.size <= 9

// `folder` is the one that it last opened or tried to save in, while nobody else had it. `games`
// are those that it has loaded and saved.
type TrackedWindow { process: HostProcess, folder: Int, games: List<List<u8>> }

// Each folder has a number, which is also its name while it's out of the way.
type Desktop { windows: List<TrackedWindow> = [], folder: Int = 0, folder_count: Int = 1 }

fn read_game_file() -> List<u8> { read_file_bytes(game_path) else panic("it wasn't saved") }

fn Desktop.is_taken(self) -> Bool { @windows.any(window => window.folder == @folder) }

fn Desktop.start(edit self) {
  process = open()
  if @is_taken() {
    expect process.exit_code() == 1 and process.terminal_output().contains("open in another window")
  } else {
    expect shows_as_saved(words_on(process), "Level 1/10")
    @windows.push(TrackedWindow { process, folder: @folder, games: [read_game_file()] })
  }
}

fn Desktop.test_row(edit self, number: Size, keys: Str) {
  (is_free, before, found) = (not @is_taken(), saved_files(), read_file_bytes(game_path))
  edit window = @windows[number % @windows.size]
  if is_free { window.folder = @folder }

  is_saved = not press(window.process, "{keys}{enter}").contains("Not saved")
  expect is_saved == (saved_files() != before)
  if window.folder != @folder or (found is some(game) and not window.games.has(game)) {
    expect not is_saved
  } else if found is none or found == window.games.last() {
    expect is_saved
  }

  if is_saved { window.games.push(read_game_file()) }
}

fn Desktop.switch_to(edit self, folder: Int) {
  if is_folder(folder_path) { move(folder_path, "/state/{@folder}") }
  if is_folder("/state/{folder}") { move("/state/{folder}", folder_path) }
  @folder = folder
  @folder_count = max(@folder_count, folder + 1)
}

fn Desktop.apply(edit self, change: Change) {
  match change {
    :copy_folder => {
      files = saved_files()
      @switch_to(@folder_count)
      restore_folder(files)
    }
    :remove_folder => @switch_to(@folder_count)
    :bring_back(number) => @switch_to(number % @folder_count)
    :kill(number) => @windows.remove(number % @windows.size).process.signal(:kill)
  }
}

test "whatever becomes of the folder, only the window that has it changes it" (turns: Turns)
    with scenarios {
  set_time_limit(120s)
  on_a_new_machine(() => {
    var desktop = Desktop {}
    desktop.start()
    for at, turn in turns {
      desktop.apply(turn.change)
      if not turn.is_quiet or desktop.windows.is_empty() { desktop.start() }
      for step in 0..desktop.windows.size {
        desktop.test_row(Int(turn.first) + step, "{at + 1}{step % 9 + 1}159")
      }
    }
  })
}
