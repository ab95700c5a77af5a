// The theory that the player is putting together. Every blank always holds something, so it can be
// proposed at any time, and a wrong theory can be mended one word at a time.
part buildable

import bytes { Bytes }
import ./menus { Choice, choices_of, filled, first_draft }
import ./rules { Clause, Joiner, Rule }

pub type Editor {
  pub readonly left: Clause = Clause { phrase: first_draft(:count) },
  pub readonly joiner: Joiner? = none,
  // This is kept while there's no joiner, in case the player wants it back.
  pub readonly right: Clause = Clause { phrase: first_draft(:at) },
  // A position in `blanks`, or their count once the player has been through them all.
  pub readonly cursor: Size = 0,
}

pub Editor is Bytes

pub fn Editor.new() -> Editor { Editor {} }

pub fn Editor.theory(self) -> Rule {
  if @joiner is some(joiner) { :joined(@left, joiner, @right) } else { :single(@left) }
}

pub fn Editor.blanks(self) -> List<Choice> { blanks_of(@theory()) }

fn blanks_of(rule: Rule) -> List<Choice> {
  match rule {
    :single(clause) => choices_of(clause) + [Choice.joiner(none)]
    :joined(left, joiner, right) => choices_of(left) + [Choice.joiner(joiner)] + choices_of(right)
  }
}

// Returns what's in the blank at the cursor.
pub fn Editor.current(self) -> Choice? { @blanks().get(@cursor) }

pub fn Editor.menu(self) -> List<Choice> {
  if @current() is some(choice) { choice.menu() } else { [] }
}

// Returns the clause that the cursor is in, or has just left.
pub fn Editor.clause(self) -> Clause {
  if @is_on_right() { @right } else { @left }
}

fn Editor.is_on_right(self) -> Bool { @joiner is not none and @cursor > choices_of(@left).size }

// Fills the blank at the cursor, and moves on to the next.
pub fn Editor.pick(edit self, choice: Choice) {
  require @menu().has(choice)

  @fill(choice)
  @cursor += 1
}

// Fills the blank with the next choice on its menu, or an earlier one if `step` is negative.
pub fn Editor.cycle(edit self, step: Int) {
  current = @current() else return
  menu = current.menu()
  at = menu.find(current) else panic("every choice is on its own menu")
  @fill(menu[(at + step).floor_mod(menu.size)])
}

fn Editor.fill(edit self, choice: Choice) {
  if choice is :joiner(joiner) {
    @joiner = joiner
  } else if @is_on_right() {
    @right = filled(@right, choice)
  } else {
    @left = filled(@left, choice)
  }
}

pub fn Editor.move_back(edit self) {
  if @cursor > 0 { @cursor -= 1 }
}

pub fn Editor.move_on(edit self) {
  if @current() is not none { @cursor += 1 }
}

pub fn Editor.move_to_start(edit self) { @cursor = 0 }

pub fn Editor.move_to_end(edit self) { @cursor = @blanks().size }
