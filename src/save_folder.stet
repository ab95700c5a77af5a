// The folder that holds the saves. Only the window that has its lock changes what's in it.
//
// The game and the bests are separate files, so that damage to one spares the other. The game is
// written first, and saved_bests.stet says which wins count if the program stops between the two.
//
// package.stet lets only this module use files. The lock needs them too, and the window's memory
// holds a saved game's bytes, so both are parts of it.
part folder_lock, this_window

import file_details
import io
import unix { Metadata }
import ./app { App }
import ./bests { Bests }
import ./save_format { SavedGame }
import ./save_location
import ./save_status { Saving }

pub type SaveFile = game | bests

// This save has been cut short or changed, or can't be read.
pub data Damaged { file: SaveFile, path: Text, problem: Text }

pub Damaged is Shown {
  fn text(self) -> Text { "{@path} {@problem}" }
}

// Why there can be no save, when the disk isn't at fault.
pub table Obstacle | reason: Str {
  no_home          | "neither XDG_STATE_HOME nor HOME names a folder"
  other_window     | "another window has the saved game"
  other_game       | "something else has changed the saved game"
}

pub Obstacle is Shown {
  fn text(self) -> Text { @reason }
}

pub type SaveFolder {
  // This is none if the environment names no usable place for it.
  path: Path?,
}

pub fn SaveFolder.new() -> SaveFolder { SaveFolder { path: save_location.find() } }

// Makes the folder if it's missing, and returns its path.
fn SaveFolder.reach(self) -> Path {
  folder = @path else fail Obstacle.no_home
  if io.stat(folder)?.kind != :folder { io.make_folders(folder) }
  folder
}

// A folder that was only removed can be reached, since this makes it again.
pub fn SaveFolder.can_be_reached(self) -> Bool {
  _ = @reach() catch _ { return false }
  true
}

pub fn SaveFolder.load_game(self) -> App? {
  contents = try @read(:game)
  saved = save_format.decode<SavedGame>(contents) else fail @damaged(:game)
  ThisWindow.expect_games([contents])
  App.resume(saved.workbench)
}

// Returns none unless the saved game is a sound one that this window hasn't loaded or saved.
pub fn SaveFolder.wins_of_unknown_game(self) -> Bests? {
  contents = try (@read(:game) catch _ { none })
  if ThisWindow.expects_game(contents) { return none }
  App.resume((try save_format.decode<SavedGame>(contents)).workbench).wins()
}

// Returns just what the file of bests holds, which may lack the saved game's wins.
pub fn SaveFolder.recorded_bests(self) -> Bests {
  contents = @read(:bests) else return Bests.new()
  save_format.decode<Bests>(contents) else fail @damaged(:bests)
}

// `old_wins` are those of the game that this one replaces.
pub fn SaveFolder.save_game(self, app: App, old_wins: Bests) -> Saving {
  claim before io.save(_, _) { SaveFolder.hold returned _ }

  @replace_game(app, old_wins) catch e { return :not_saved("{e}") }
  @record(app.wins()) catch e { return :only_game_saved("{e}") }
  :saved
}

// It leaves a game that this window hasn't loaded or saved, which is damaged or another window's.
fn SaveFolder.replace_game(self, app: App, old_wins: Bests) {
  @hold()
  found = @read(:game)
  if found is some(game) and not ThisWindow.expects_game(game) { fail Obstacle.other_game }

  // A new game mustn't replace the only record of a win.
  if not app.wins().are_as_good_as(old_wins) { @record(old_wins) }

  contents = save_format.encode(SavedGame { workbench: app.snapshot() })
  ThisWindow.expect_games(if found is some(game) { [game, contents] } else { [contents] })
  io.save(@path_of(:game), contents)
}

// Even with no wins, this fails if the bests are damaged, so that the player is warned.
fn SaveFolder.record(self, wins: Bests) {
  before = @recorded_bests()
  bests = before.merged(wins)
  if bests != before { io.save(@path_of(:bests), save_format.encode(bests)) }
}

// Moves a save to a name that nothing has yet, and returns its path there.
pub fn SaveFolder.set_aside(self, file: SaveFile) -> Text {
  @hold()
  var number = 0
  loop {
    number += 1
    kept: Path = @path_of(file, ".damaged-{number}")
    io.rename_new(@path_of(file), kept) catch io.Error { reason: :exists, .. } { continue }
    return kept.display()
  }
}

// Returns none if there's no such save.
fn SaveFolder.read(self, file: SaveFile) -> List<u8>? {
  folder = try @path
  io.read(@path_of(file)) catch e {
    if e.reason is :missing | :not_folder or is_out_of_reach(folder) { return none }
    fail @damaged(file, "can't be read ({e.reason})")
  }
}

// Such a folder is nowhere to save, and not a damaged save, which `--new` would have to move.
fn is_out_of_reach(folder: Path) -> Bool {
  _ = io.stat(folder) catch e { return e.reason is :denied | :invalid }
  false
}

fn SaveFolder.damaged(
  self,
  file: SaveFile,
  problem: Str = "has been cut short or changed",
) -> Damaged {
  Damaged { file, path: @path_of(file).display(), problem }
}

fn SaveFolder.path_of(self, file: SaveFile, suffix: Str = "") -> Path {
  folder = @path else panic("only a folder that has a place has files")
  "{folder}/{file.name}.save{suffix}"
}
