// secret-rule [--new] [--level N] [--seed N]
// secret-rule --scores
//
// Plays Guess the Secret Rule on the terminal.
import cli
import io
import screen_io { ScreenIo }
import terminal
import extra/term_ui as ui
import ./app { App }
import ./levels { Level }
import ./save_folder { Damaged, SaveFolder }
import ./saved_bests
import ./sitting { InUse, Sitting }

type LevelNumber = Int where 1 <= it <= Level.all.size

// Test rows of colored shapes against a secret rule, and then propose a theory of it.
// With no options, it resumes your saved game.
// --level or --seed without --new is practice, which isn't saved.
data Options {
  new: Bool,            // start a new saved game
  level: LevelNumber?,  // the level to start at
  seed: u64?,           // deals the same secrets each time, and sets no bests
  scores: Bool,         // print your best scores
} where not scores or (not new and level is none and seed is none), "--scores takes no other option"

Options is cli.Cli { level as "--level N", seed as "--seed N" }

// How long the program has to finish after a signal such as SIGTERM.
const time_to_stop = 5s

// Takes over the terminal, runs the view until it ends, and then puts the terminal back.
fn run_on_screen(edit sitting: Sitting) -> ui.Ending {
  (ending, received) = terminal.full_screen(time_to_stop, screen => with ScreenIo = screen.io() {
    ui.run(edit sitting, (edit draft, edit provider) => with ui.View = edit provider {
      draft.show()
    })
  })

  // If a signal stopped the program, it exits by that signal once main has returned.
  if received is some(signal) { Signals.exit_with_signal(signal) }
  ending
}

fn finish(edit sitting: Sitting) {
  sitting.close()
  match sitting.saving {
    :practice | :saved => {}
    :only_game_saved(reason) => io.print_error("Your best scores aren't saved: {reason}")
    :not_saved(reason) => io.print_error("Your game isn't saved: {reason}")
  }
}

fn begin(options: Options) -> Sitting {
  seed = options.seed else Random.bytes(8).load_le64(0)
  fresh = App.new(Level.all[(options.level else 1) - 1], seed, sets_bests: options.seed is none)
  is_practice = not options.new and (options.level is not none or options.seed is not none)
  if is_practice { Sitting.practice(fresh) } else { Sitting.open(fresh, is_new: options.new) }
}

fn play(options: Options) -> u8 {
  var sitting = begin(options)
  ending = run_on_screen(edit sitting) catch e {
    finish(edit sitting)
    return io.report(1, "secret-rule: can't use the terminal: {e}")
  }

  finish(edit sitting)
  match ending {
    :quit => 0
    :interrupted => 130  // as a shell reports Ctrl-C
  }
}

// This takes no lock, since each file is replaced whole.
fn print_scores() -> u8 {
  for line in saved_bests.from_both_files(SaveFolder.new()).report() { Console.print(line) }
  0
}

fn main() -> u8 {
  options = cli.read<Options>("secret-rule") catch e { return cli.report(e) }
  (if options.scores { print_scores() } else { play(options) }) catch e {
    io.print_error(match e {
      InUse(_) => "The saved game is open in another window."
      Damaged(damaged) =>
        "secret-rule: {damaged}.\nStart with --new to keep it under another name, and start afresh."
    })

    1
  }
}
