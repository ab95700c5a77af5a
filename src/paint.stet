// How pieces and text look. A piece always carries its color's initial or name, so nothing depends
// on telling colors apart.
import extra/term_ui as ui
import extra/tui { Frame, Run, Style }
import ./pieces { Color, Piece, Shape, all_pieces }

pub const muted = Style { dim: true }
pub const strong = Style { bold: true }
pub const accent = Style { color: :cyan, bold: true }
pub const alarm = Style { bold: true, reverse: true }

pub fn run(text: Str, style: Style = Style {}) -> Run { Run { text, style } }

// Vermilion, sky blue and gold differ in lightness as well as hue, and show on dark and light.
table ink(color: Color) -> tui.Color {
  :red    => :numbered(160)
  :blue   => :numbered(33)
  :yellow => :numbered(178)
}

table initial(color: Color) -> Str {
  :red    => "R"
  :blue   => "B"
  :yellow => "Y"
}

table glyph(shape: Shape) -> Str {
  :circle   => "●"
  :triangle => "▲"
  :square   => "■"
}

pub fn color_style(color: Color) -> Style { Style { color: ink(color) } }

pub fn small_piece(piece: Piece) -> Run {
  run("{initial(piece.color)}{glyph(piece.shape)}", color_style(piece.color))
}

// Each piece is followed by a space.
pub fn small_row(row: [Piece]) -> List<Run> {
  row.flat_map(piece => [small_piece(piece), run(" ")])
}

pub fn digit_key(digit: Int) -> Char { Char(u8('0' + digit)) }

pub fn piece_key(piece: Piece) -> Char {
  digit_key(1 + (all_pieces.find(piece) else panic("all_pieces has every piece")))
}

pub const large_width = 8

table picture(shape: Shape) -> [Str; 4] {
  :circle   => [" ▄████▄ ", "████████", "████████", " ▀████▀ "]
  :triangle => ["   ▄▄   ", "  ▄██▄  ", " ▄████▄ ", "▄██████▄"]
  :square   => ["████████", "████████", "████████", "████████"]
}

const empty_slot = ["┌      ┐", "", "", "└      ┘"]

// Draws a piece over its name, or an empty slot.
pub fn draw_large(edit frame: Frame, column: Int, row: Int, slot: Piece?) {
  piece = slot else {
    for down, line in empty_slot { frame.put(column, row + down, line, muted) }
    return
  }

  style = color_style(piece.color)
  lines = picture(piece.shape)
  for down, line in lines { frame.put(column, row + down, line, style) }

  name = piece.color.name
  frame.put(column + (large_width - name.size) / 2, row + lines.size, name, style)
}

pub fn key_help(keys: [(Str, Str)]) { ui.styled_text(key_runs(keys)) }

pub fn key_runs(keys: [(Str, Str)]) -> List<Run> {
  keys.flat_map(((key, action)) => [run(" {key}", accent), run(" {action} ", muted)])
}
