// The panel that ends a round, and shows its secret.
import extra/term_ui as ui
import extra/tui { Run }
import ./app { App }
import ./game { LevelScore }
import ./paint { accent, color_style, muted, run, strong }
import ./rules { Rule }
import ./wording

pub fn show(edit app: App, secret: Rule, height: Size) {
  game = app.game
  is_won = game.round.status is :won
  title = if is_won { "Solved!" } else { "Revealed" }
  ui.panel(title, height: :fixed(height), padding: (1, 0), border_style: accent, () => {
    ui.styled_text([
      run("The secret: a row passes when "),
      run("{wording.sentence(secret)}.", strong),
    ])
    theory = app.editor.theory()
    if is_won and theory != secret {
      ui.text("In your words: {wording.sentence(theory)}.", style: muted)
    }

    ui.spacer()
    if is_won {
      ui.styled_text([stars(game.current), run("  {against_par(game.current)}")], align: :center)
    }

    ui.spacer()
    if not game.is_complete() {
      next = if is_won { "the next level" } else { "a new secret" }
      ui.styled_text([run("Press "), run("n", accent), run(" for {next}.")], align: :center)
    }
  })

  // This isn't Enter, or one press too many on a theory would skip the secret.
  if not game.is_complete() and ui.is_pressed(:char('n')) { app.start_next_round() }
}

fn stars(result: LevelScore) -> Run {
  run("★ ".repeat(result.stars()) + "☆ ".repeat(3 - result.stars()), color_style(:yellow))
}

fn against_par(result: LevelScore) -> Text {
  over = result.score - result.level.par
  standing = if over == 0 { "right on" } else if over < 0 { "{-over} under" } else { "{over} over" }
  "Score {result.score}, {standing} par"
}
