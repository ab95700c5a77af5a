// The panel where a theory is put together: the sentence so far, and the menu for one of its
// blanks.
import extra/term_ui as ui
import extra/tui { Run, Style }
import ./app { App }
import ./editor { Editor }
import ./keys { is_backspace_pressed }
import ./layout
import ./menus { Choice, choices_of, form_of }
import ./paint { accent, color_style, digit_key, muted, piece_key, run }
import ./pieces { Piece }
import ./rules { Clause, Kind }
import ./wording

pub const help = [("←→", "word"), ("↑↓", "change"), ("p", "propose")]

// The rows of a menu that has room for all of its columns.
const menu_rows = 4
const menu_gap = 2
const tag_width = 10

pub fn show(edit app: App, columns: Size) {
  // Asking `ui.with_size` for this would leave the panel short for a pass, which scrolls the bench.
  width = layout.width_inside_panel(columns)
  ui.panel("Theory: a row passes when…", height: :fit, padding: layout.padding, () => {
    show_sentence(app.editor)
    show_advice(app.editor, width)
    show_menu(app.editor, width)
  })

  for at, choice in app.editor.menu() {
    if ui.is_pressed(:char(key_for(choice, at))) { return app.editor.pick(choice) }
  }

  if ui.is_pressed(:up) { app.editor.cycle(-1) }
  if ui.is_pressed(:down) { app.editor.cycle(1) }
  if ui.is_pressed(:left) or is_backspace_pressed() { app.editor.move_back() }
  if ui.is_pressed(:right) { app.editor.move_on() }
  if ui.is_pressed(:home) { app.editor.move_to_start() }
  if ui.is_pressed(:end) { app.editor.move_to_end() }
  if ui.is_pressed(:char('p')) { app.propose() }
  if ui.is_pressed(:enter) {
    if app.editor.current() is none { app.propose() } else { app.editor.move_on() }
  }
}

fn show_sentence(editor: Editor) {
  joiner_at = choices_of(editor.left).size
  ui.styled_text(clause_runs(editor.left, editor.cursor))
  ui.styled_text([
    run(" ".repeat(tag_width)),
    blank(wording.joiner_label(editor.joiner), editor.cursor == joiner_at),
  ])

  if editor.joiner is none { return ui.label("") }
  ui.styled_text(clause_runs(editor.right, editor.cursor - joiner_at - 1))
}

// `cursor` counts from the clause's first blank, and may be outside the clause.
fn clause_runs(clause: Clause, cursor: Int) -> List<Run> {
  tag = wording.label(:form(form_of(clause.phrase)), clause.phrase)
  sentence = wording.words_of(clause).map(words => {
    if words.blank is some(at) { blank(words.text, at == cursor) } else { run(words.text) }
  })

  [blank(tag, cursor == 0), run(":".pad_end(tag_width - tag.size))] + sentence
}

fn blank(text: Str, has_cursor: Bool) -> Run {
  run(text, if has_cursor { Style { ..accent, reverse: true } } else { Style { underline: true } })
}

// The advice is set into a line across the panel, and wraps if it doesn't fit.
fn show_advice(editor: Editor, width: Int) {
  text = "─ {advice(editor)} "
  ui.text(text + "─".repeat(max(0, width - text.char_count())), style: muted)
}

fn advice(editor: Editor) -> Str {
  match editor.current() {
    none => "Read it over. The left arrow goes back."
    some(:joiner(_)) => "Stop here, or add a second phrase. A plain \"or\" allows both."
    some(:form(_)) => "Press a number to choose what sort of phrase this is."
    else => wording.fine_print(form_of(editor.clause().phrase))
  }
}

fn show_menu(editor: Editor, width: Int) {
  if editor.current() is none {
    return ui.column(height: :fixed(menu_rows), padding: (0, 1), () => {
      ui.styled_text(
        [run("Press "), run("Enter", accent), run(" to propose this theory.")],
        align: :center,
      )
    })
  }

  menu = editor.menu()
  items = List.filled_by(menu.size, at => menu_item(editor, menu[at], at))
  var rows = menu_rows
  while rows < items.size and menu_width(items, rows) > width { rows *= 2 }
  ui.row(
    height: :fixed(rows),
    gap: menu_gap,
    () => for column in items.chunks(rows) {
      ui.column(width: :fit, () => for item in column { ui.styled_text(item, wraps: false) })
    },
  )
}

fn menu_width(items: [List<Run>], rows: Size) -> Int {
  widest = items.chunks(rows).map(column => column.map(item => tui.row_width(item)).max() else 0)
  widest.sum() + menu_gap * (widest.size - 1)
}

fn menu_item(editor: Editor, choice: Choice, at: Size) -> List<Run> {
  key = run("{key_for(choice, at)}) ", accent)
  label = wording.label(choice, editor.clause().phrase)
  reverse = editor.current() == choice
  match choice {
    :form(form) => [
      key,
      run(label, Style { reverse }),
      run(" ".repeat(tag_width - label.size) + wording.summary(form), muted),
    ]
    :kind(Kind { color: some(color), .. }) | :other_kind(Kind { color: some(color), .. }) => {
      [key, run(label, Style { ..color_style(color), reverse })]
    }
    else => [key, run(label, Style { reverse })]
  }
}

// Returns the key that picks the choice at this position in its menu.
pub fn key_for(choice: Choice, at: Size) -> Char {
  match choice {
    :amount(amount) => digit_key(amount)
    :kind(kind) | :other_kind(kind) => kind_key(kind)
    else => digit_key(at + 1)
  }
}

// A whole piece has the same key as in an experiment, and anything broader has its initial.
fn kind_key(kind: Kind) -> Char {
  match (kind.color, kind.shape) {
    (some(color), some(shape)) => piece_key(Piece { color, shape })
    (some(color), none) => Char(color.name[0])
    (none, some(shape)) => Char(shape.name[0])
    (none, none) => 'a'
  }
}
