// One run of the game. It resumes the saved game, and saves each move before the screen shows it.
import io
import ./app { App }
import ./bests { Bests }
import ./game { Progress }
import ./save_folder { Damaged, Obstacle, SaveFolder }
import ./save_status { Saving }
import ./saved_bests { BestsToBeat }
import ./view

pub data InUse {}

// A save is due whenever this changes.
data Milestone { progress: Progress, is_quitting: Bool }

pub type Sitting {
  app: App,
  // The game that begins if the player agrees to start over.
  offered: App? = none,
  // This is none in practice.
  folder: SaveFolder?,
  bests: BestsToBeat = BestsToBeat.unread(Bests.new()),
  // Where the game stood when saving was last tried, and how that went.
  last_tried: Milestone? = none,
  pub readonly saving: Saving = :saved,
}

pub fn Sitting.practice(take app: App) -> Sitting {
  Sitting { app, folder: none, saving: :practice }
}

// Resumes the saved game, or starts `fresh` if there's none to finish. With `is_new`, it offers
// `fresh` in place of the saved game, and gets a damaged save out of the way.
pub fn Sitting.open(take fresh: App, is_new: Bool) -> Sitting {
  folder = SaveFolder.new()

  // Play goes on after any other failure, and the first save runs into it again.
  folder.hold() catch e {
    if e is Obstacle(:other_window) { fail InUse {} }
  }

  saved = folder.load_game() catch damaged {
    if not is_new { fail damaged }
    _ = set_aside(folder, damaged)
    none
  }

  wins = saved?.wins() else Bests.new()
  bests = BestsToBeat.read(folder, wins) catch damaged {
    if not is_new { fail damaged }

    // Bests that are set aside start afresh, so a new game needn't keep the old one's wins.
    BestsToBeat.unread(if set_aside(folder, damaged) { Bests.new() } else { wins })
  }

  if saved is some(last) and not last.game.is_complete() {
    var app = copy last
    if not is_new { return Sitting { app, folder, bests } }
    app.dialog = :start_over
    return Sitting { app, offered: fresh, folder, bests }
  }

  Sitting { app: fresh, folder, bests }
}

// Returns false if the save can't be moved. Play then goes on, and nothing is saved over it.
fn set_aside(folder: SaveFolder, damaged: Damaged) -> Bool {
  kept = folder.set_aside(damaged.file) catch e {
    io.print_error("secret-rule: {damaged}. It can't be moved: {e}.")
    return false
  }

  io.print_error("secret-rule: {damaged}. It's kept as {kept}.")
  true
}

// The view runs again after each key that it handles, so a move is saved here before it's painted.
pub fn Sitting.show(edit self) {
  if @app.is_abandoned {
    @app = @offered.take() else panic("only an offer can be accepted")
  }

  if @app.dialog != :start_over and @last_tried != @milestone() { @save() }
  view.show(edit @app, @saving)
}

// Saves the desk as the player left it. Nothing is saved if play never began.
pub fn Sitting.close(edit self) {
  if @last_tried is not none { @save() }
}

fn Sitting.milestone(self) -> Milestone {
  Milestone { progress: @app.game.progress(), is_quitting: @app.dialog == :quit }
}

fn Sitting.save(edit self) {
  @last_tried = @milestone()
  folder = @folder else return

  // Otherwise a signal would cancel the save, and the move would be shown without it.
  @saving = as_cleanup(() => {
    @bests.update_if_readable(folder)
    @app.compare_win(@bests.last_read)
    folder.save_game(@app, old_wins: @bests.loaded_wins)
  })

  @bests.note_save(@saving)
}
