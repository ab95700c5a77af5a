// These tests run the real main in windows on a simulated machine, whose disk outlasts them.
import extra/tui
import server/scenarios {
  CommandResult, HostProcess, main_host, read_file_bytes, run_command, set_disk_fault,
  start_command, wait, write_file,
}
import ./main

const enter = "\r"
const tab = "\t"
const ctrl_c = "\x03"

const game_path = "/state/secret-rule/game.save"

fn on_a_new_machine(scene: fn()) {
  scenarios.run(main.main, autostart: false, settings: ["XDG_STATE_HOME=/state"], scene)
}

fn open(arguments: Str = "") -> HostProcess {
  window = start_command(arguments, has_terminal: true)
  wait(1s)
  window
}

// Returns the words on the screen after these keys.
fn press(window: HostProcess, keys: Str) -> Text {
  window.type_text(keys)
  wait(1s)
  var pane = tui.Pane.new(80, 24, 0)
  _ = pane.push(window.terminal_output().bytes)
  pane.frame(0).text().replace("│", " ").words().list().join(" ")
}

test "with no options, the game resumes where it was quit" with scenarios {
  on_a_new_machine(() => {
    first = open()
    expect press(first, "").contains("Level 1/10")
    expect press(first, "1{enter}{tab}221bq").contains("Your game is saved.")
    first.type_text("y")
    expect first.wait_for_exit(1s) == 0

    screen = press(open(), "")
    expect screen.contains("Welcome back.") and screen.contains("Score 1 Par 3")
    expect screen.contains("the second piece is blue")
  })
}

test "Ctrl-C, SIGTERM and a closed terminal save the desk too" with scenarios {
  on_a_new_machine(() => {
    first = open()
    _ = press(first, "{tab}221b")
    match each("key", "term", "hup") {
      "key" => first.type_text(ctrl_c)
      "term" => first.signal(:term)
      else => first.signal(:hup)
    }

    expect first.wait_for_exit(1s) is not none
    expect press(open(), "").contains("the second piece is blue")
  })
}

test "the quit dialog is true even if the game is killed there" with scenarios {
  on_a_new_machine(() => {
    first = open()
    expect press(first, "{tab}221bq").contains("Your game is saved.")
    first.signal(:kill)
    expect press(open(), "").contains("the second piece is blue")
  })
}

fn saved_files() -> Map<Text, List<u8>> { main_host().edit_disk(disk => copy disk.files) }

test "a start that finds no terminal saves no game" with scenarios {
  on_a_new_machine(() => {
    expect run_command("").exit_code == 1 and saved_files().is_empty()
  })
}

test "practice neither reads nor changes a save" with scenarios {
  on_a_new_machine(() => {
    write_file(game_path, "damaged")
    before = saved_files()
    window = open(each("--level 1", "--seed 5"))
    screen = press(window, "1{enter}gyq")
    expect screen.contains("start with --level 1.") and not screen.contains("Not saved")
    window.type_text("y")
    expect window.wait_for_exit(1s) == 0 and saved_files() == before
  })
}

test "the screen says Not saved until a later save works" with scenarios {
  on_a_new_machine(() => {
    first = open()
    last_good = read_file_bytes(game_path)
    set_disk_fault(each(:full, :error))
    screen = press(first, "1{enter}")
    expect screen.contains("Not saved") and screen.contains("Score 1 Par")
    expect press(first, "q").contains("Your game isn't saved.")
    expect press(first, "n{tab}{tab}").contains("Not saved")
    expect read_file_bytes(game_path) == last_good

    set_disk_fault(:ok)
    expect not press(first, "2{enter}").contains("Not saved")
    first.signal(:kill)
    expect press(open(), "").contains("Score 2 Par")
  })
}

test "if the last save fails, it says why on the way out" with scenarios {
  on_a_new_machine(() => {
    window = open()
    set_disk_fault(:full)
    window.type_text(ctrl_c)
    expect window.wait_for_exit(1s) == 130
    expect window.terminal_output().contains("Your game isn't saved: ")
  })
}
