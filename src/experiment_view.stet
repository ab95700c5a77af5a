// The panel where a row is built, and its keys.
import extra/term_ui as ui
import ./app { App }
import ./paint { accent, draw_large, large_width, run, small_piece }
import ./pieces { Shape, all_pieces, longest_row }

pub const help = [("1-9", "add"), ("Bksp", "remove"), ("Enter", "test")]

const slot_width = large_width + 2

pub fn show(edit app: App, height: Size) {
  ui.panel(
    "Experiment",
    height: :fixed(height),
    padding: (2, 1),
    () => ui.row(height: :fill, () => {
      ui.canvas(
        (edit frame) => for slot in 0..longest_row {
          draw_large(edit frame, slot * slot_width, 0, app.draft.get(slot))
        }
      )

      keypad()
    }),
  )

  for at, piece in all_pieces {
    if ui.is_pressed(:char(Char(u8('1' + at)))) { app.add_piece(piece) }
  }

  if ui.is_pressed(:backspace) { app.remove_piece() }
  if ui.is_pressed(:enter) { app.test_draft() }
}

fn keypad() {
  across = Shape.all.size
  ui.column(
    width: :fit,
    gap: 1,
    () => for first in 0..all_pieces.size by across {
      ui.row(
        gap: 3,
        () => for at in first..first + across {
          ui.styled_text([run("{at + 1} ", accent), small_piece(all_pieces[at])], wraps: false)
        },
      )
    },
  )
}
