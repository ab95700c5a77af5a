// secret-rule [--level N] [--seed N]
//
// Plays Guess the Secret Rule on the terminal.
import cli
import io
import screen_io { ScreenIo }
import terminal
import extra/term_ui as ui
import ./app { App }
import ./levels { Level }
import ./view

type LevelNumber = Int where 1 <= it <= Level.all.size

// Test rows of colored shapes against a secret rule, and then propose a theory of it.
data Options {
  level: LevelNumber = 1,  // the level to start at
  seed: u64?,              // deals the same secrets each time
}

Options is cli.Cli { level as "--level N", seed as "--seed N" }

// How long the program has to finish after a signal such as SIGTERM.
const time_to_stop = 5s

// Takes over the terminal, runs the view until it ends, and then puts the terminal back.
fn run_on_screen(edit app: App) -> ui.Ending {
  (ending, received) = terminal.full_screen(time_to_stop, screen => with ScreenIo = screen.io() {
    ui.run(edit app, (edit draft, edit provider) => with ui.View = edit provider {
      view.show(edit draft)
    })
  })

  // If a signal stopped the program, it exits by that signal once main has returned.
  if received is some(signal) { Signals.exit_with_signal(signal) }
  ending
}

fn main() -> u8 {
  options = cli.read<Options>("secret-rule") catch e { return cli.report(e) }
  seed = options.seed else Random.bytes(8).load_le64(0)
  var app = App.new(Level.all[options.level - 1], seed)
  ending = run_on_screen(edit app) catch e {
    return io.report(1, "secret-rule: can't use the terminal: {e}")
  }

  match ending {
    :quit => 0
    :interrupted => 130  // as a shell reports Ctrl-C
  }
}
