// The panel where a row is built, and its keys.
import extra/term_ui as ui
import ./app { App }
import ./keys { is_backspace_pressed }
import ./layout
import ./paint {
  accent, draw_large, key_help, large_width, muted, piece_key, run, small_piece, small_row,
}
import ./pieces { Piece, Shape, all_pieces, longest_row }

pub const help = [("1-9", "add"), ("Enter", "test")]

const slot_width = large_width + 2

pub fn show(edit app: App, height: Size) {
  ui.panel("Experiment", height: :fixed(height), padding: layout.padding, () => {
    ui.row(height: :fill, padding: (1, 1), () => {
      show_draft(app.draft)
      keypad()
    })

    key_help([("Backspace", "remove"), ("r", "reverse"), ("↑↓", "copy from the bench")])
  })

  for piece in all_pieces {
    if ui.is_pressed(:char(piece_key(piece))) { app.add_piece(piece) }
  }

  if is_backspace_pressed() { app.remove_piece() }
  if ui.is_pressed(:char('r')) { app.reverse_draft() }
  if ui.is_pressed(:up) { app.recall(-1) }
  if ui.is_pressed(:down) { app.recall(1) }
  if ui.is_pressed(:enter) { app.test_draft() }
}

// A canvas cuts off what doesn't fit, so a narrow screen gets small pieces, in text that wraps.
fn show_draft(draft: [Piece]) {
  ui.with_size((width, _) => if width < longest_row * slot_width {
    ui.spacer()
    ui.styled_text(small_row(draft) + [run("__ ".repeat(longest_row - draft.size), muted)])
    ui.spacer()
  } else {
    ui.canvas(
      (edit frame) => for slot in 0..longest_row {
        draw_large(edit frame, slot * slot_width, 0, draft.get(slot))
      }
    )
  })
}

fn keypad() {
  ui.column(width: :fit, gap: 1, () => {
    for pieces in all_pieces.chunks(Shape.all.size) {
      keys = pieces.flat_map(piece => [run("   {piece_key(piece)} ", accent), small_piece(piece)])
      ui.styled_text(keys, wraps: false)
    }
  })
}
