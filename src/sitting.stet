// One run of the game. It resumes the saved game, and saves each move before the screen shows it.
import ./app { App, Saving }
import ./game { Progress }
import ./save_folder { Obstacle, SaveFolder }
import ./save_format { SavedGame }
import ./view

pub data InUse {}

// A save is due whenever this changes.
data Milestone { progress: Progress, is_quitting: Bool }

pub type Sitting {
  app: App,
  // This is none in practice.
  folder: SaveFolder?,
  // Where the game stood when saving was last tried, and why that failed, if it did.
  last_tried: Milestone? = none,
  pub readonly failure: Text? = none,
}

pub fn Sitting.practice(take app: App) -> Sitting { Sitting { app, folder: none } }

// Resumes the saved game, or starts `fresh` if there's none to finish.
pub fn Sitting.open(take fresh: App) -> Sitting {
  var folder = SaveFolder.new()

  // Play goes on after any other failure, and the first save runs into it again.
  folder.hold() catch e {
    if e is Obstacle(:other_window) { fail InUse {} }
  }

  app = match folder.load_game() {
    some(saved) if not saved.workbench.game.is_complete() => App.resume(saved.workbench)
    else => fresh
  }

  Sitting { app, folder }
}

// The view runs again after each key that it handles, so a move is saved here before it's painted.
pub fn Sitting.show(edit self) {
  if @last_tried != @milestone() { @save() }
  view.show(edit @app, @saving())
}

// Saves the desk as the player left it. A game that was never shown isn't saved.
pub fn Sitting.close(edit self) {
  if @last_tried is not none { @save() }
}

fn Sitting.milestone(self) -> Milestone {
  Milestone { progress: @app.game.progress(), is_quitting: @app.dialog == :quit }
}

fn Sitting.saving(self) -> Saving {
  if @folder is none { :practice } else if @failure is none { :saved } else { :not_saved }
}

fn Sitting.save(edit self) {
  @last_tried = @milestone()
  edit folder = @folder else return
  @failure = none
  folder.save_game(SavedGame { workbench: @app.snapshot() }) catch e { @failure = "{e}" }
}
