// Plays a round of the built program, PROGRAM, on a terminal of its own. It fills the bench far
// beyond what a person would, is killed and resumed, and then wins without having seen the secret.
import exec
import net
import settings
import system
import tasks
import extra/tui

const experiments = 1000
const pieces = ["R●", "R▲", "R■", "B●", "B▲", "B■", "Y●", "Y▲", "Y■"]

// Plays the program's output on `screen`, which is a terminal emulator, until that shows `text`.
fn wait_for(terminal: net.Conn, edit screen: tui.Pane, text: Str) {
  while not screen.frame(0).text().contains(text) {
    output = tasks.limit_waits(10s, () => terminal.next()) catch _ { none }
    _ = screen.push(output else panic("it didn't show {text}, but {screen.frame(0).text()}"))
  }
}

// This is in the empty folder that the script starts in, far from anyone's real saves.
fn state_folder() -> List<exec.EnvVar> {
  here = exec.output("pwd", timeout: 10s)
  [exec.EnvVar { name: "XDG_STATE_HOME", value: system.any_setting("{here.trim()}/state") }]
}

fn open_window(program: exec.Command) -> exec.Child {
  options = exec.Start {
    input: :terminal,
    output: :terminal,
    rows: 24,
    columns: 80,
    settings: state_folder(),
    input_permit: exec.any_input(),
  }

  :started(child) = exec.start(program, options) else panic("it didn't start")
  child
}

fn experiment_until_killed(program: exec.Command) {
  child = open_window(program)
  terminal = Exec.stream(child, :input) else panic("it has no terminal")
  var screen = tui.Pane.new(80, 24, 0)
  wait_for(terminal, edit screen, "Why does")

  for n in 0..experiments {
    row = [n % 9, n / 9 % 9, n / 81 % 9, n / 729, 0]
    terminal.add("{row.map(piece => "{piece + 1}").join("")}\r".bytes)
    wait_for(terminal, edit screen, row.map(piece => Text(pieces[piece])).join(" "))
  }

  if exec.stop(child, :kill, 10s) is not :killed(_) { panic("it wasn't killed") }
}

fn main() {
  program = settings.program("PROGRAM") else panic("PROGRAM isn't set")
  experiment_until_killed(program)

  child = open_window(program)
  terminal = Exec.stream(child, :input) else panic("it has no terminal")
  var screen = tui.Pane.new(80, 24, 0)
  wait_for(terminal, edit screen, "Welcome back.")

  // It has no terminal, so it would exit with 1 anyway. The message is what counts.
  second = exec.run(program, exec.Start { settings: state_folder() }, timeout: 10s)
  if not second.error.contains("open in another window") { panic("a second window got in") }

  // Whatever the secret is, "the first piece is blue" gets hundreds of these rows wrong.
  terminal.add("\t211b\x1b[H".bytes)
  wait_for(terminal, edit screen, "more wrong.")

  // On the first level, the row has either at least 1 or exactly 0 of some color or shape. Once one
  // of those theories has won, the rest of these keys do nothing.
  for kind in "rbycts".chars { terminal.add("1111{kind}p1120{kind}p".bytes) }
  wait_for(terminal, edit screen, "New best!")
  terminal.add("n".bytes)
  wait_for(terminal, edit screen, "Level 2/10")
  terminal.add("qy".bytes)

  // Read to the end, since it can't end while the terminal's buffer is full.
  while tasks.limit_waits(10s, () => terminal.next()) is not none {}
  if not exec.wait_for_end(child) is :exited(0) { panic("it didn't end cleanly") }

  // Up to two of the experiments may have been given for free.
  path = Env.get("PROGRAM") else panic("PROGRAM isn't set")
  scores = exec.output("{path} --scores", exec.Start { settings: state_folder() }, timeout: 10s)
  best = scores.words().get(3)?.to_int() else panic("there's no best in {scores}")
  if best < experiments - 2 { panic("some experiments were lost: {scores}") }
}
