// The whole screen. It runs again after every key, so the state changes only inside a handler such
// as `if ui.is_pressed(…)`.
import extra/term_ui as ui
import extra/tui { Run }
import ./app { App }
import ./bench_view
import ./dialogs
import ./experiment_view
import ./fit
import ./game { Game, counterexample_cost, giving_up_cost }
import ./layout
import ./levels { Level }
import ./outcome_view
import ./paint { accent, alarm, key_help, key_runs, muted, run, small_row, strong }
import ./pieces { longest_row }
import ./round { Evidence }
import ./rules { Rule }
import ./save_status { Saving }
import ./terminal_size
import ./theory_view

// The height of the experiment's panel, and of the one that ends a round. The theory's panel fits
// its contents, which come to the same unless they wrap, so a wide screen keeps its shape.
const panel_height = 10

// In a short terminal, the last secret's panel gives up its blank lines to leave this many for the
// header (2), the scorecard (8), the notice and the keys.
const lines_beside_last_secret = 12

const round_help = [("g", "give up"), ("?", "help"), ("q", "quit")]

pub fn show(edit app: App, saving: Saving) {
  ui.with_size((columns, lines) => if terminal_size.is_large_enough(columns, lines) {
    // Just after a resize, one pass still has the old size. This keeps it from scrolling the bench.
    ui.column(width: :fixed(columns), height: :fixed(lines), () => {
      show_game(edit app, saving, columns, lines)
    })
  } else {
    terminal_size.show_refusal(columns, lines)
    bench_view.keep_out_of_sight(app)
  })
}

fn show_game(edit app: App, saving: Saving, columns: Size, lines: Size) {
  header(app.game, columns)
  if app.game.is_complete() {
    outcome_view.show_scorecard(app.game, columns)
    ui.column(padding: layout.padding, () => ui.styled_text(notice(app)))
  } else {
    bench_view.show(app, lines, spare_lines => show_remarks(app, columns, spare_lines))
  }

  if app.game.round.revealed_secret() is some(secret) {
    room = if app.game.is_complete() { lines - lines_beside_last_secret } else { panel_height }
    outcome_view.show(edit app, secret, min(room, panel_height))
    footer([("?", "help"), ("q", "quit")], saving, columns)
  } else {
    show_desk(edit app, saving, columns)
  }

  if ui.is_pressed(:char('?')) { app.dialog = :help }
  if ui.is_pressed(:char('q')) {
    if app.game.is_complete() { ui.quit() } else { app.dialog = :quit }
  }

  if app.dialog is some(dialog) { dialogs.show(edit app, dialog, saving) }
}

// Shows the notice, and then at the theory desk, the line about the theory in what room is left.
fn show_remarks(app: App, columns: Size, lines: Int) {
  round = app.game.round
  width = layout.width_inside_padding(columns)
  runs = notice(app)
  room = lines - tui.wrap(runs, width).size
  ui.column(padding: layout.padding, () => {
    ui.styled_text(runs)
    if app.desk is :theory and round.status is :open and room > 0 {
      wrong = fit.wrong_rows(round.bench, app.editor.theory())
      ui.text(fit.sentence_within(wrong, width, room))
    }
  })
}

fn show_desk(edit app: App, saving: Saving, columns: Size) {
  match app.desk {
    :experiment => {
      experiment_view.show(edit app, panel_height)
      footer(experiment_view.help + [("Tab", "theory")] + round_help, saving, columns)
    }
    :theory => {
      theory_view.show(edit app, columns)
      footer(theory_view.help + [("Tab", "test")] + round_help, saving, columns)
    }
  }

  if ui.is_pressed(:tab) { app.switch_desk() }
  if ui.is_pressed(:char('g')) { app.dialog = :give_up }
}

fn footer(keys: [(Str, Str)], saving: Saving, columns: Size) {
  if saving is :practice | :saved { return key_help(keys) }

  // The warning starts a new line where wrapping would split it.
  (runs, warning) = (key_runs(keys), "Not saved")
  room = columns - tui.row_width(runs)
  ui.styled_text(
    runs + [run(if 0 <= room <= warning.size { "\n " } else { " " }), run(warning, alarm)]
  )
}

fn header(game: Game, columns: Size) {
  level = game.current.level
  title: List<Run> = [run("Level {level.number()}/{Level.all.size}  "), run(level.title, accent)]
  scores = [
    run("Score {game.current.score}", strong),
    run("   Par {level.par}   Total {game.total_score()}"),
  ]

  // The scores are at the right edge, or on a line of their own if they've grown too long.
  gap = layout.width_inside_padding(columns) - tui.row_width(title + scores)
  ui.column(padding: layout.padding, () => {
    ui.styled_text(title + [run(if gap > 0 { " ".repeat(gap) } else { "\n" })] + scores)
    ui.text(level.hint, style: muted)
  })
}

fn notice(app: App) -> List<Run> {
  (bench, theory) = (app.game.round.bench, app.editor.theory())
  match app.notice {
    :opening => [run("Why does ")]
      + small_row(bench[0].row)
      + [run("pass, when ")]
      + small_row(bench[1].row)
      + [run("fails?")]
    :welcome_back => [run("Welcome back.")]
    :row_is_empty => [run("A row needs at least one piece. The keys 1 to 9 add them.")]
    :row_is_full => [run("A row has at most {longest_row} pieces.")]
    :finding(:new(at)) => outcome(bench[at]) + [run(".")]
    :finding(:known(at)) =>
      [run("That's row {at + 1}, so it's free: ")] + outcome(bench[at]) + [run(".")]
    :gave_up => [run("You gave up (+{giving_up_cost}).")]
    :verdict(:win) => [run("Your theory sorts every possible row as the secret does.", strong)]
    :verdict(:refuted_by(at)) =>
      [run("Look at row {at + 1}: ", strong)] + against_theory(bench[at], theory)
    :verdict(:counterexample(at)) =>
      [run("Counterexample (+{counterexample_cost}): ", strong)] + against_theory(bench[at], theory)
  }
}

// The notice stays up while the player mends the theory, so this goes by the theory as it is now.
fn against_theory(evidence: Evidence, theory: Rule) -> List<Run> {
  says = theory.passes(evidence.row)
  if says == evidence.passes {
    return outcome(evidence) + [run(", and your theory now agrees.")]
  }

  outcome(evidence) + [run(", but your theory says it {verb(says)}.")]
}

fn verb(passes: Bool) -> Str {
  if passes { "passes" } else { "fails" }
}

fn outcome(evidence: Evidence) -> List<Run> {
  small_row(evidence.row) + [run(verb(evidence.passes), strong)]
}
