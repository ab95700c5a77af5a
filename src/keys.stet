// Keys that terminals send in more than one way.
import extra/term_ui as ui

// Most terminals send DEL, but those that follow the VT100 send Ctrl-H.
pub fn is_backspace_pressed() -> Bool {
  ui.is_pressed(:backspace) or ui.is_pressed(:char('h'), mods: :ctrl)
}
