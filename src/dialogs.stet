// The help, and the questions that come before a key that can't be undone.
import extra/term_ui as ui
import ./app { App, Dialog }
import ./game { Game, counterexample_cost, giving_up_cost }
import ./paint { key_help, run, small_piece }
import ./pieces { Piece, longest_row }
import ./save_status { Saving }

const usual_width = 50

// `ui.dialog` puts a border and a space on each side of its contents.
const frame_width = 4

pub fn show(edit app: App, dialog: Dialog, saving: Saving) {
  match dialog {
    :help => show_help(edit app)
    :give_up => {
      cost = "It adds {giving_up_cost} to your score, and you'll get a new secret on this level."
      if confirm(edit app, "Give up and see the secret?", cost) { app.give_up() }
    }
    :quit => {
      // It's wide enough to say on one line what's saved.
      status = what_is_saved(saving)
      width = max(usual_width, status.char_count() + frame_width)
      detail = if saving is :practice { "{status} {way_back(app.game)}" } else { Text(status) }
      if confirm(edit app, "Quit?", detail, width) { ui.quit() }
    }
    :start_over => {
      loss = "A new game will replace this one, which isn't finished."
      if confirm(edit app, "Start over?", loss) { app.is_abandoned = true }
    }
  }
}

table what_is_saved(saving: Saving) -> Str {
  :practice           => "Your score isn't saved."
  :saved              => "Your game is saved."
  :only_game_saved(_) => "Your game is saved, but your best scores aren't."
  :not_saved(_)       => "Your game isn't saved."
}

fn way_back(game: Game) -> Text {
  level = game.current.level
  unsolved = if game.round.status is :won and level.next() is some(next) { next } else { level }
  "To come back to where you are, start with --level {unsolved.number()}."
}

fn confirm(edit app: App, question: Str, detail: Str, width: Size = usual_width) -> Bool {
  var is_confirmed = false
  ui.dialog(question, question, width: :fixed(width), gap: 1, () => {
    ui.text(detail)
    key_help([("y", "yes"), ("n", "no")])
    is_confirmed = ui.is_pressed(:char('y'))
    if is_confirmed or ui.is_pressed(:char('n')) or ui.is_pressed(:escape) { app.dialog = none }
  })

  is_confirmed
}

fn show_help(edit app: App) {
  ui.dialog("help", "Guess the Secret Rule", width: :fixed(78), gap: 1, () => {
    ui.text(
      "A secret rule sorts rows of 1 to {longest_row} pieces into those that pass and those that fail. Test rows until you think you know it. Then press Tab, and build a theory of one or two phrases from the menus."
    )
    ui.text(
      "A theory wins if it sorts every possible row as the secret does, however it's worded. If it doesn't, you're shown a row that it gets wrong."
    )
    ui.text(
      "A low score is a good one. An experiment adds 1, a new counterexample adds {counterexample_cost}, and giving up adds {giving_up_cost}. A row that's on the bench already is free. Finish within par for three stars, or twice par for two."
    )
    ui.text(
      "Page Up and Page Down scroll a full bench. Except in practice, your game is saved as you play. --new starts over, and --scores lists your bests."
    )
    ui.styled_text([
      run("The letter is the color: "),
      small_piece(Piece { color: :red, shape: :circle }),
      run(" is red, "),
      small_piece(Piece { color: :blue, shape: :triangle }),
      run(" is blue and "),
      small_piece(Piece { color: :yellow, shape: :square }),
      run(" is yellow."),
    ])

    key_help([("Esc", "close")])
    if ui.is_pressed(:escape) or ui.is_pressed(:enter) or ui.is_pressed(:char('?')) {
      app.dialog = none
    }
  })
}
