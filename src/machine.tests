// Helpers that run the real main in windows on a simulated machine, whose disk outlasts them.
import file_details
import io
import extra/tui
import server/scenarios {
  HostProcess, becomes_true, main_host, read_file_bytes, run_command, start_command, wait,
}
import ./app { App }
import ./helpers { peek }
import ./keyboard { enter, keys_for, tab }
import ./main
import ./save_files { game_path, resumed_from }
import ./screen { unwrapped }

pub const seven = "--new --level 7 --seed 5"

pub fn on_a_new_machine(scene: fn()) {
  scenarios.run(
    main.main,
    autostart: false,
    settings: ["XDG_STATE_HOME=/state"],
    other_programs: run_tool,
    scene,
  )
}

// The machine's other programs.
fn run_tool(name: Str) -> u8 {
  [from, to] = Env.args() else panic("{name} takes two paths")
  match name {
    "mv" => io.rename("{from}", "{to}")
    "ln" => file_details.make_symlink("{from}", "{to}")
    else => panic("there's no {name}")
  } catch e {
    return io.report(1, "{e}")
  }

  0
}

pub fn move(from: Str, to: Str) {
  expect run_command("{from} {to}", program: "mv").exit_code == 0
}

pub fn link(target: Str, at: Str) {
  expect run_command("{target} {at}", program: "ln").exit_code == 0
}

pub fn open(arguments: Str = "") -> HostProcess {
  window = start_command(arguments, has_terminal: true)
  wait(1s)
  window
}

// The y answers "Start over?", and does nothing if that isn't asked.
pub fn start_over(arguments: Str = "") -> HostProcess {
  window = open("--new {arguments}")
  _ = press(window, "y")
  window
}

pub fn screen_of(window: HostProcess, size: (Size, Size) = (80, 24)) -> Text {
  var pane = tui.Pane.new(size.0, size.1, 0)
  _ = pane.push(window.terminal_output().bytes)
  pane.frame(0).text()
}

// Returns the words on the screen, with a bar between the columns of the bench.
pub fn words_on(window: HostProcess, size: (Size, Size) = (80, 24)) -> Text {
  unwrapped(screen_of(window, size).replace("││", " | "))
}

pub fn press(window: HostProcess, keys: Str) -> Text {
  window.type_text(keys)
  wait(1s)
  words_on(window)
}

pub fn shows_as_saved(screen: Str, text: Str) -> Bool {
  screen.contains(text) and not screen.contains("Not saved")
}

// Kills the program as soon as its screen shows this text.
pub fn kill_at(window: HostProcess, keys: Str, text: Str) {
  window.type_text(keys)
  expect becomes_true(1s, () => words_on(window).contains(text))
  window.signal(:kill)
}

pub fn quit(window: HostProcess) {
  window.type_text("qy")
  expect window.wait_for_exit(1s) == 0
}

pub fn saved_files() -> Map<Text, List<u8>> { main_host().edit_disk(disk => copy disk.files) }

pub fn is_folder(path: Str) -> Bool { main_host().edit_disk(disk => disk.is_folder(path)) }

pub fn scores() -> List<Text> {
  result = run_command("--scores")
  expect result.exit_code == 0 and result.stderr == ""
  result.stdout.lines().map(line => Text(line))
}

pub fn saved_app(path: Str = game_path) -> App {
  resumed_from(read_file_bytes(path) else panic("there's no saved game"))
}

// Returns the keys that win the saved round, from the desk for experiments.
pub fn winning_keys(path: Str = game_path) -> Text {
  "{tab}{keys_for(peek(saved_app(path).game))}p"
}

// Adds this much to the score, and then wins. No row of one piece is ever given.
pub fn win(window: HostProcess, experiments: Size) -> Text {
  _ = press(window, List.filled_by(experiments, at => "{at + 1}{enter}").join(""))
  press(window, winning_keys())
}
