// Plays a round of the built program, PROGRAM, on a terminal of its own. It fills the bench far
// beyond what a person would, and then wins without having seen the secret.
import exec
import net
import settings
import tasks
import extra/tui

const experiments = 1000
const pieces = ["R●", "R▲", "R■", "B●", "B▲", "B■", "Y●", "Y▲", "Y■"]

// Plays the program's output on `screen`, which is a terminal emulator, until that shows `text`.
fn wait_for(terminal: net.Conn, edit screen: tui.Pane, text: Str) {
  while not screen.frame(0).text().contains(text) {
    output = tasks.limit_waits(10s, () => terminal.next()) catch _ { none }
    _ = screen.push(output else panic("it didn't show {text}, but {screen.frame(0).text()}"))
  }
}

fn main() {
  program = settings.program("PROGRAM") else panic("PROGRAM isn't set")
  options = exec.Start {
    input: :terminal,
    output: :terminal,
    rows: 24,
    columns: 80,
    // This is in the empty folder that the script starts in, far from anyone's real saves.
    settings: [exec.EnvVar { name: "XDG_STATE_HOME", value: "state" }],
    input_permit: exec.any_input(),
  }

  :started(child) = exec.start(program, options) else panic("it didn't start")
  terminal = Exec.stream(child, :input) else panic("it has no terminal")
  var screen = tui.Pane.new(80, 24, 0)
  wait_for(terminal, edit screen, "Why does")

  for n in 0..experiments {
    row = [n % 9, n / 9 % 9, n / 81 % 9, n / 729, 0]
    terminal.add("{row.map(piece => "{piece + 1}").join("")}\r".bytes)
    wait_for(terminal, edit screen, row.map(piece => Text(pieces[piece])).join(" "))
  }

  // On the first level, the row has either at least 1 or exactly 0 of some color or shape. Once one
  // of those theories has won, the rest of these keys do nothing.
  terminal.add("\t".bytes)
  for kind in "rbycts".chars { terminal.add("1111{kind}p1120{kind}p".bytes) }
  wait_for(terminal, edit screen, "Solved!")
  terminal.add("n".bytes)
  wait_for(terminal, edit screen, "Level 2/10")
  terminal.add("qy".bytes)

  // Read to the end, since it can't end while the terminal's buffer is full.
  while tasks.limit_waits(10s, () => terminal.next()) is not none {}
  if not exec.wait_for_end(child) is :exited(0) { panic("it didn't end cleanly") }
}
