// The keys that tests press, as xterm sends them, and the keys for a row, a rule or a desk.
import ./app { App }
import ./menus { Choice, choices_of }
import ./pieces { Piece }
import ./rules { Rule }
import ./theory_view

pub const enter = "\r"
pub const backspace = "\x7f"
pub const escape = "\x1b"
pub const tab = "\t"
pub const up = "\x1b[A"
pub const down = "\x1b[B"
pub const right = "\x1b[C"
pub const left = "\x1b[D"
pub const home = "\x1b[H"
pub const end = "\x1b[F"
pub const page_up = "\x1b[5~"
pub const page_down = "\x1b[6~"
pub const ctrl_c = "\x03"

// The mouse's wheel, over the top of one of the bench's columns.
pub const wheel_down_on_passes = "\x1b[<65;5;4M"
pub const wheel_up_on_fails = "\x1b[<64;45;5M"

// Each number picks one of the keys that a test lists.
pub type Presses = List<u8> where it.size <= 30

// These reach both desks, every dialog and the end of a round.
const assorted_keys: List<Text> = ["1", "2", "5", "9", "12345{enter}", enter, backspace, "r", tab]
  + [up, down, left, right, "p", "g", "gy", "n", "q", "?", escape]
  + [page_up, page_down, wheel_down_on_passes]

pub fn assorted_key(number: u8) -> Text { assorted_keys[number % assorted_keys.size] }

// This is worked out apart from the keypad's code, which it checks.
pub fn row_keys(row: [Piece]) -> Text {
  row.map(piece => "{3 * Int(piece.color) + Int(piece.shape) + 1}").join("")
}

// Returns the keys that build this rule, from the first blank on.
pub fn keys_for(rule: Rule) -> Text {
  choices = match rule {
    :single(clause) => choices_of(clause) + [Choice.joiner(none)]
    :joined(first, joiner, second) =>
      choices_of(first) + [Choice.joiner(joiner)] + choices_of(second)
  }

  keys = choices.map(choice => {
    "{theory_view.key_for(choice, choice.menu().find(choice) else panic("it's on its menu"))}"
  })

  keys.join("")
}

// Returns the keys that reach the theory's first blank, from either desk.
pub fn to_theory(app: App) -> Text {
  if app.desk is :theory { home } else { tab + home }
}

pub fn to_experiment(app: App) -> Text {
  if app.desk is :theory { tab } else { "" }
}
