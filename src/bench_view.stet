// The evidence, in a passing and a failing column.
import bytes { encode_to, try_decode }
import extra/term_ui as ui
import extra/tui { Run, Style }
import ./app { App }
import ./game { counterexample_cost }
import ./paint { accent, muted, run, small_piece }
import ./pieces { longest_row }
import ./round { Source }
import ./scrolling { Column, Sight }

// Two lines of rows, and a border.
const least_height = 4

// `below` draws what comes under the bench, and is told how many lines the bench can spare for it.
pub fn show(app: App, terminal_lines: Size, below: fn(Int)) {
  is_paging = scrolling.page([title(true), title(false)], is_allowed: app.dialog is none)
  sight = Sight.in_sight(terminal_lines, is_paging)
  with_size_last_seen(sight, (_, lines) => {
    show_columns(app, sight)
    below(lines - least_height)
  })
}

// A list forgets where it was scrolled to as soon as it isn't drawn, so this draws both in no room.
pub fn keep_out_of_sight(app: App) {
  ui.row(width: :fixed(0), height: :fixed(0), () => {
    // A list is known by the elements around it, so they have to be the same as in `show`.
    with_size_last_seen(:out_of_sight, (_, _) => show_columns(app, :out_of_sight))
  })
}

// This is `ui.with_size`, except that an element that's out of sight keeps the last size that it
// had.
fn with_size_last_seen(sight: Sight, children: fn(Size, Size)) {
  ui.with_size((columns, lines) => {
    var size = (Size(0), Size(0))
    ui.with_state(
      "size",
      "",
      size,
      try_decode<(Size, Size)>,
      encode_to<(Size, Size)>,
      (edit kept) => {
        // For one pass after it comes back into sight, it's still said to have no lines.
        if sight is not :out_of_sight and lines > 0 { kept = (columns, lines) }
        size = kept
      },
    )

    children(size.0, size.1)
  })
}

fn show_columns(app: App, sight: Sight) {
  ui.row(height: :fill, () => for passes in [true, false] { show_column(app, passes, sight) })
}

table title(passes: Bool) -> Str {
  true  => "✓ Passes"
  false => "✗ Fails"
}

fn show_column(app: App, passes: Bool, sight: Sight) {
  name = title(passes)
  bench = app.game.round.bench
  positions = List.filled_by(bench.size, at => at).filter(at => bench[at].passes == passes)
  ui.panel(name, width: :fill, height: :fill, () => with_size_last_seen(sight, (width, height) => {
    // A column that overflows first puts its rows side by side, and then scrolls. The space after
    // a line's last entry is left for the scroll bar.
    entry_width = tui.row_width(entry(app, 0))
    per_line = if positions.size <= height { 1 } else { max(1, width / (entry_width + 1)) }
    room_for_source = if per_line > 1 { 0 } else { width - (entry_width + 1) }
    line_count = positions.size.ceil_div(per_line)
    ui.scroll_list(name, line_count, takes_focus: false, number => {
      ui.styled_text(
        line(app, positions[number * per_line..].first_items(per_line), room_for_source),
        wraps: false,
      )
    })

    place = if app.marked() is some(marked) { positions.find(marked) } else { none }
    column = Column { name, line_count, width, height, marked_line: place.map(at => at / per_line) }
    scrolling.keep_place(column, app.answer_count, sight)
  }))
}

fn line(app: App, positions: [Int], room_for_source: Int) -> List<Run> {
  runs = positions.map(at => entry(app, at)).join([run(" ")])
  labels = source_labels(app.game.round.bench[positions[0]].source)
  label = labels.first_where(text => text.size <= room_for_source) else return runs
  runs + [run(label, muted)]
}

// The ways to say where a row came from, the best first.
table source_labels(source: Source) -> List<Text> {
  :given          => ["  given"]
  :experiment     => []
  :counterexample => ["  counterexample", "  (+{counterexample_cost})"]
}

// All of a bench's entries are equally wide.
fn entry(app: App, at: Size) -> List<Run> {
  bench = app.game.round.bench
  width = max(3, "{bench.size}".size + 1)
  number = if app.marked() == at {
    run("→{at + 1}".pad_start(width), Style { ..accent, reverse: true })
  } else {
    run("{at + 1}".pad_start(width), muted)
  }

  row = bench[at].row
  [number]
    + row.flat_map(piece => [run(" "), small_piece(piece)])
    + [run("   ".repeat(longest_row - row.size))]
}
