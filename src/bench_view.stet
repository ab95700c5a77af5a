// The evidence, in a passing and a failing column.
import bytes { encode_to, try_decode }
import extra/term_ui as ui
import extra/tui { Run, Style }
import ./app { App }
import ./game { counterexample_cost }
import ./paint { accent, muted, run, small_piece }
import ./pieces { longest_row }
import ./round { Source }
import ./scrolling { Column }

// Two lines of rows, and a border.
const least_height = 4

// `below` draws what comes under the bench, and is told how many lines the bench can spare for it.
pub fn show(app: App, terminal_lines: Size, below: fn(Int)) {
  // Each list would take these keys for itself, and leave none for the other.
  var is_paging = false
  ui.intercept_keys(event => {
    direction = match event {
      :key(:page_up, :plain) if app.dialog is none => -1
      :key(:page_down, :plain) if app.dialog is none => 1
      else => return false
    }

    for passes in [true, false] {
      (first, end) = ui.visible_items(title(passes))
      ui.scroll_by(title(passes), direction * (end - first))
    }

    is_paging = true
    true
  })

  show_columns(app, true, terminal_lines, is_paging, below)
}

// A list forgets where it was scrolled to as soon as it isn't drawn, so this draws both in no room.
pub fn keep_out_of_sight(app: App) {
  ui.row(width: :fixed(0), height: :fixed(0), () => show_columns(app, false, 0, false, _ => {}))
}

fn show_columns(
  app: App,
  is_in_sight: Bool,
  terminal_lines: Size,
  is_paging: Bool,
  below: fn(Int),
) {
  ui.with_size((columns, lines) => {
    (_, room) = measure(columns, lines, is_in_sight)
    (_, terminal_height) = measure(columns, terminal_lines, is_in_sight)
    ui.row(
      height: :fill,
      () => for passes in [true, false] {
        show_column(app, passes, is_in_sight, terminal_height, is_paging)
      },
    )
    below(room - least_height)
  })
}

table title(passes: Bool) -> Str {
  true  => "✓ Passes"
  false => "✗ Fails"
}

fn show_column(app: App, passes: Bool, is_in_sight: Bool, terminal_height: Size, is_paging: Bool) {
  name = title(passes)
  bench = app.game.round.bench
  positions = List.filled_by(bench.size, at => at).filter(at => bench[at].passes == passes)
  ui.panel(name, width: :fill, height: :fill, () => ui.with_size((columns, lines) => {
    (width, height) = measure(columns, lines, is_in_sight)

    // A column that overflows first puts its rows side by side, and then scrolls. The space after
    // a line's last entry is left for the scroll bar.
    entry_width = tui.row_width(entry(app, 0))
    per_line = if positions.size <= height { 1 } else { max(1, width / (entry_width + 1)) }
    room_for_source = if per_line > 1 { 0 } else { width - (entry_width + 1) }
    line_count = positions.size.ceil_div(per_line)
    ui.scroll_list(name, line_count, takes_focus: false, number => {
      ui.styled_text(
        line(app, positions[number * per_line..].first_items(per_line), room_for_source),
        wraps: false,
      )
    })

    place = if app.marked() is some(marked) { positions.find(marked) } else { none }
    has_changed = ui.has_changed("answer {name}", "{app.answer_count} {width} {terminal_height}")
    column = Column { name, line_count, height, marked_line: place.map(at => at / per_line) }
    scrolling.keep_place(column, has_changed, is_paging)
  }))
}

// An element that's out of sight keeps the last size that it had.
fn measure(columns: Size, lines: Size, is_in_sight: Bool) -> (Size, Size) {
  var size = (Size(0), Size(0))
  ui.with_state(
    "size",
    "",
    size,
    try_decode<(Size, Size)>,
    encode_to<(Size, Size)>,
    (edit kept) => {
      // For one pass after it comes back into sight, it's still said to have no lines.
      if is_in_sight and lines > 0 { kept = (columns, lines) }
      size = kept
    },
  )

  size
}

fn line(app: App, positions: [Int], room_for_source: Int) -> List<Run> {
  runs = positions.map(at => entry(app, at)).join([run(" ")])
  labels = source_labels(app.game.round.bench[positions[0]].source)
  label = labels.first_where(text => text.size <= room_for_source) else return runs
  runs + [run(label, muted)]
}

// The ways to say where a row came from, the best first.
table source_labels(source: Source) -> List<Text> {
  :given          => ["  given"]
  :experiment     => []
  :counterexample => ["  counterexample", "  (+{counterexample_cost})"]
}

// All of a bench's entries are equally wide.
fn entry(app: App, at: Size) -> List<Run> {
  bench = app.game.round.bench
  width = max(3, "{bench.size}".size + 1)
  number = if app.marked() == at {
    run("→{at + 1}".pad_start(width), Style { ..accent, reverse: true })
  } else {
    run("{at + 1}".pad_start(width), muted)
  }

  row = bench[at].row
  [number]
    + row.flat_map(piece => [run(" "), small_piece(piece)])
    + [run("   ".repeat(longest_row - row.size))]
}
