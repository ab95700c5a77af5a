// These tests run the real main on a fake terminal. Time is simulated, so waiting takes no time.
import sockets { FakeSignals }
import system { FakeEnv, FakeLog, FakeStdin, FakeStdout }
import unix { FakeTerminal }
import ./keyboard { ctrl_c, enter }

with Env = FakeEnv.new(),
  Log = FakeLog.new(),
  Signals = FakeSignals.new(),
  Stdin = FakeStdin { input: [], stays_open: true },
  Stdout, Console = FakeStdout.new(),
  Terminal = FakeTerminal.new()

test "q quits, and the terminal is put back" {
  // If the q were lost, the program would rightly keep running.
  run_as_written()
  Stdin.after(1s, "244{enter}")
  Stdin.after(2s, "qy")
  expect main() == 0 and Terminal.mode is :normal
  expect Stdout.out.contains("Roll Call")
}

test "Ctrl-C isn't a success" {
  run_as_written()
  Stdin.after(1s, ctrl_c)
  expect main() == 130
}

test "at 1 by 1 the game keeps running, until Ctrl-C" {
  run_as_written()
  (Terminal.columns, Terminal.rows) = (1, 1)
  Stdin.after(1s, "qy")
  Stdin.after(2s, ctrl_c)
  expect main() == 130 and Terminal.mode is :normal
}

test "a terminal that reports no size is taken as 80 by 24" {
  run_as_written()
  usual = drawn_with(["--seed", "5"])
  (Terminal.columns, Terminal.rows) = (0, 0)
  expect drawn_with(["--seed", "5"]) == usual
}

test "the terminal is put back after SIGTERM" {
  run_as_written()  // If the signal were lost, the program would rightly keep running.
  Signals.after(1s, :term)
  _ = main()
  expect Terminal.mode is :normal and Signals.exit_signal == :term
}

test "it says so if there's no terminal" {
  Terminal.attached = false
  expect main() == 1 and Log.lines.any(line => line.contains("can't use the terminal"))
}

test "--level chooses where to start" {
  run_as_written()
  Env.arguments = ["--level", "10", "--seed", "3"]
  Stdin.after(1s, "qy")
  expect main() == 0 and Stdout.out.contains("The Seesaw")
}

// Returns all that a run draws, if the player gives up the first secret and quits.
fn drawn_with(arguments: List<Text>) -> List<u8> {
  Env.arguments = arguments
  Stdout.out.clear()
  Stdin.after(1s, "gy")
  Stdin.after(2s, "qy")
  expect main() == 0 and Stdout.out.contains("The secret:")
  copy Stdout.out
}

test "--seed deals the same secrets each time, and without it they change" {
  run_as_written()
  first = drawn_with(["--level", "9", "--seed", "3"])
  expect drawn_with(["--level", "9", "--seed", "3"]) == first
  expect drawn_with(["--level", "9", "--seed", "4"]) != first
  expect drawn_with(["--level", "9"]) != drawn_with(["--level", "9"])
}

test "a level that doesn't exist is refused" {
  Env.arguments = ["--level", each("0", "11")]
  expect main() == 2
}
