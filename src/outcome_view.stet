// The panel that ends a round and shows its secret, and the scorecard that ends the game.
import extra/term_ui as ui
import extra/tui { Run }
import ./app { App }
import ./bests { Standing }
import ./game { Game, LevelScore }
import ./layout
import ./paint { accent, color_style, muted, run, strong }
import ./rules { Rule }
import ./wording

pub fn show(edit app: App, secret: Rule, height: Size) {
  game = app.game
  is_won = game.round.status is :won
  title = if is_won { "Solved!" } else { "Revealed" }
  ui.panel(title, height: :fixed(height), padding: layout.padding, border_style: accent, () => {
    ui.styled_text([
      run("The secret: a row passes when "),
      run("{wording.sentence(secret)}.", strong),
    ])
    theory = app.editor.theory()
    if is_won and theory != secret {
      ui.text("In your words: {wording.sentence(theory)}.", style: muted)
    }

    ui.spacer()
    if is_won {
      score = against_par(game.current.score, game.current.level.par)
      ui.styled_text(
        [stars(game.current), run("  {score}{against_best(app.standing)}")],
        align: :center,
      )
    }

    ui.spacer()
    if not game.is_complete() {
      next = if is_won { "the next level" } else { "a new secret" }
      ui.styled_text([run("Press "), run("n", accent), run(" for {next}.")], align: :center)
    }
  })

  // This isn't Enter, or one press too many on a theory would skip the secret.
  if not game.is_complete() and ui.is_pressed(:char('n')) { app.start_next_round() }
}

// The scorecard needs this many columns to put its levels in two halves, side by side.
const columns_for_halves = 80

pub fn show_scorecard(game: Game, columns: Size) {
  results = game.earlier + [game.current]
  per_part = if columns < columns_for_halves { results.size } else { results.size.ceil_div(2) }
  ui.panel("Scorecard", height: :fill, padding: layout.padding, () => {
    ui.spacer()
    ui.row(
      gap: 2,
      () => for part in results.chunks(per_part) {
        ui.column(width: :fill, () => for result in part { scorecard_line(result) })
      },
    )

    ui.spacer()
    par = results.sum(result => result.level.par)
    ui.label(
      "That was the last level. {against_par(game.total_score(), par)}.",
      style: accent,
      align: :center,
    )
  })
}

// The column where a scorecard's scores end. That leaves four digits after the longest name, which
// is " 4 Family Likeness ".
const scores_end = 23

// The stars take five columns from here, and so just fill a half at `columns_for_halves`.
const stars_start = 32

// A long score takes its room from the spaces on either side of it.
fn scorecard_line(result: LevelScore) {
  name = "{"{result.level.number()}".pad_start(2)} {result.level.title} "
  score = "{result.score}".pad_start(scores_end - name.size)
  par = " par {result.level.par} ".pad_end(stars_start - name.size - score.size)
  ui.styled_text([run(name), run(score, strong), run(par, muted), stars(result)], wraps: false)
}

fn stars(result: LevelScore) -> Run {
  marks = "★ ".repeat(result.stars()) + "☆ ".repeat(3 - result.stars())
  run(marks.trim(), color_style(:yellow))
}

fn against_par(score: Int, par: Int) -> Text {
  over = score - par
  standing = if over == 0 { "right on" } else if over < 0 { "{-over} under" } else { "{over} over" }
  "Score {score}, {standing} par"
}

fn against_best(standing: Standing?) -> Text {
  match standing {
    none => ""
    some(:new_best) => ". New best!"
    some(:best_is(best)) => ". Your best is {best}."
  }
}
