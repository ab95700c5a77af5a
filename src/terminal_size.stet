// How large a terminal the game needs, and what it shows in a smaller one.
import extra/term_ui as ui

// As (columns, lines). A narrow terminal needs more lines, since its text and menus wrap.
const wide = (80, 20)
const narrow = (60, 28)

pub fn is_large_enough(columns: Size, lines: Size) -> Bool {
  [wide, narrow].any(least => columns >= least.0 and lines >= least.1)
}

pub fn show_refusal(columns: Size, lines: Size) {
  ui.text(
    "This terminal is {columns} by {lines}. The game needs {wide.0} by {wide.1}, or {narrow.0} by {narrow.1}. Make it larger, or press Ctrl-C to quit."
  )

  ui.intercept_keys(event => event is not :key(:char('c'), :ctrl))
}
