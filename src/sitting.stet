// One run of the game. It resumes the saved game, and saves each move before the screen shows it.
import io
import ./app { App }
import ./bests { Bests }
import ./game { Progress }
import ./save_folder { Damaged, Obstacle, SaveFolder }
import ./saving { Saving }
import ./view

pub data InUse {}

// A save is due whenever this changes.
data Milestone { progress: Progress, is_quitting: Bool }

pub type Sitting {
  app: App,
  // The game that begins if the player agrees to start over.
  offered: App? = none,
  // This is none in practice.
  folder: SaveFolder?,
  // The bests to beat, as they were when they could last be read.
  bests: Bests = Bests.new(),
  // Where the game stood when saving was last tried, and how that went.
  last_tried: Milestone? = none,
  pub readonly saving: Saving = :saved,
}

pub fn Sitting.practice(take app: App) -> Sitting {
  Sitting { app, folder: none, saving: :practice }
}

// Resumes the saved game, or starts `fresh` if there's none to finish. With `is_new`, it offers
// `fresh` in place of the saved game, and gets a damaged save out of the way.
pub fn Sitting.open(take fresh: App, is_new: Bool) -> Sitting {
  var folder = SaveFolder.new()

  // Play goes on after any other failure, and the first save runs into it again.
  folder.hold() catch e {
    if e is Obstacle(:other_window) { fail InUse {} }
  }

  saved = folder.load_game() catch damaged {
    if is_new { set_aside(edit folder, damaged) } else { fail damaged }
    none
  }

  bests = folder.load_bests() catch damaged {
    if is_new { set_aside(edit folder, damaged) } else { fail damaged }
    Bests.new()
  }

  if saved is some(last) and not last.game.is_complete() {
    var app = copy last
    if not is_new { return Sitting { app, folder, bests } }
    app.dialog = :start_over
    return Sitting { app, offered: fresh, folder, bests }
  }

  Sitting { app: fresh, folder, bests }
}

// If the save can't be moved, play goes on, and nothing is saved over it.
fn set_aside(edit folder: SaveFolder, damaged: Damaged) {
  outcome = "It's kept as {folder.set_aside(damaged.file)}" catch e { "It can't be moved: {e}" }
  io.print_error("secret-rule: {damaged}. {outcome}.")
}

// The view runs again after each key that it handles, so a move is saved here before it's painted.
pub fn Sitting.show(edit self) {
  if @app.is_abandoned {
    @app = @offered.take() else panic("only an offer can be accepted")
  }

  if @app.dialog != :start_over and @last_tried != @milestone() { @save() }
  view.show(edit @app, @saving)
}

// Saves the desk as the player left it. Nothing is saved if play never began.
pub fn Sitting.close(edit self) {
  if @last_tried is not none { @save() }
}

fn Sitting.milestone(self) -> Milestone {
  Milestone { progress: @app.game.progress(), is_quitting: @app.dialog == :quit }
}

fn Sitting.save(edit self) {
  @last_tried = @milestone()
  edit folder = @folder else return

  // Otherwise a signal would cancel the save, and the move would be shown without it.
  @saving = as_cleanup(() => {
    if folder.reload_bests() is some(bests) { @bests = bests }
    @app.compare_win(@bests)
    folder.save_game(@app)
  })
}
