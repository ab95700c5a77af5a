// These tests replace the save folder while windows are open.
import server/scenarios { CommandResult, run_command, write_file }
import ./machine {
  enter, folder_path, move, on_a_new_machine, open, press, quit, saved_files, seven, shows_as_saved,
  words_on,
}

// This is `mv secret-rule old; cp -r old secret-rule`.
fn replace_folder_with_copy(old_name: Str = "old") {
  files = saved_files()
  move(folder_path, "/state/{old_name}")
  for path, contents in files {
    if path.starts_with(folder_path) { write_file(path, contents) }
  }
}

test "a window that has opened a copy of the folder keeps the saved game" with scenarios {
  on_a_new_machine(() => {
    first = open(seven)
    _ = press(first, "25{enter}")
    replace_folder_with_copy()
    second = open()
    expect words_on(second).contains("Welcome back.") and words_on(second).contains("Score 1 Par")

    before = saved_files()
    screen = press(first, "1{enter}")
    expect screen.contains("Score 2 Par") and screen.contains("Not saved")
    expect saved_files() == before
    for key in 2..=4 {
      expect shows_as_saved(press(second, "{key}{enter}"), "Score {key} Par")
    }

    for window in each([first, second], [second, first]) { quit(window) }
    expect not second.terminal_output().contains("Not saved")
    resumed = words_on(open())
    expect ["Score 4 Par", "4 R▲ |", "5 R■ |", "6 B● |"].all(text => resumed.contains(text))
  })
}

test "a copy of the folder that no other window has opened is saved to, and locked" with scenarios {
  on_a_new_machine(() => {
    first = open(seven)
    _ = press(first, "25{enter}")
    replace_folder_with_copy()
    expect shows_as_saved(press(first, "1{enter}"), "Score 2 Par")
    expect run_command("")
      == CommandResult { exit_code: 1, stderr: "The saved game is open in another window.\n" }
    first.signal(:kill)
    expect words_on(open()).contains("Score 2 Par")
  })
}
