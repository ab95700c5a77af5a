// The evidence, in a passing and a failing column.
import extra/term_ui as ui
import extra/tui { Run, Style }
import ./app { App }
import ./paint { accent, muted, run, small_row }
import ./pieces { longest_row }
import ./round { Evidence }

pub fn show(app: App) {
  ui.row(height: :fill, () => for passes in [true, false] { show_column(app, passes) })
}

table title(passes: Bool) -> Str {
  true  => "✓ Passes"
  false => "✗ Fails"
}

fn show_column(app: App, passes: Bool) {
  bench = app.game.round.bench
  positions = List.filled_by(bench.size, at => at).filter(at => bench[at].passes == passes)
  ui.panel(title(passes), width: :fill, height: :fill, () => {
    ui.scroll_list(title(passes), positions.size, follows_end: true, takes_focus: false, line => {
      at = positions[line]
      ui.styled_text(entry(bench[at], at, app.marked() == at), wraps: false)
    })
  })
}

fn entry(evidence: Evidence, at: Size, is_marked: Bool) -> List<Run> {
  number = "{if is_marked { "→" } else { "" }}{at + 1}".pad_start(3)
  padding = "   ".repeat(longest_row - evidence.row.size)
  source = if evidence.source is :experiment { "" } else { evidence.source.name }
  [run(number, if is_marked { Style { ..accent, reverse: true } } else { muted }), run(" ")]
    + small_row(evidence.row)
    + [run(padding), run(source, muted)]
}
