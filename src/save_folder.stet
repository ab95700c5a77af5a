// The folder that holds the saves. Only the window that has its lock changes what's in it.
//
// The game and the bests are separate files, so that damage to one spares the other. A win is saved
// with its game first, and counts from then on, even if the program stops before the second file.
//
// package.stet lets only this module use files or see a saved game's bytes. The lock and the
// window's memory need that too, so they're parts of it.
part folder_lock, this_window

import file_details
import io
import unix { Metadata }
import ./app { App }
import ./bests { Bests }
import ./save_format { SavedGame }
import ./save_location
import ./saving { Saving }

pub type SaveFile = game | bests

// This save has been cut short or changed, or can't be read.
pub data Damaged { file: SaveFile, path: Text, problem: Text }

pub Damaged is Shown {
  fn text(self) -> Text { "{@path} {@problem}" }
}

// Why there can be no save, when the disk isn't at fault.
pub table Obstacle | reason: Str {
  no_home          | "neither XDG_STATE_HOME nor HOME names a folder"
  other_window     | "another window has the saved game"
  other_game       | "something else has changed the saved game"
}

pub Obstacle is Shown {
  fn text(self) -> Text { @reason }
}

pub type SaveFolder {
  // This is none if the environment names no usable place for it.
  path: Path?,
  // The wins of the game that was loaded, until it's replaced. The file of bests may lack them.
  loaded_wins: Bests = Bests.new(),
}

pub fn SaveFolder.new() -> SaveFolder { SaveFolder { path: save_location.find() } }

// Makes the folder if it's missing, and returns its path.
fn SaveFolder.reach(self) -> Path {
  folder = @path else fail Obstacle.no_home
  if io.stat(folder)?.kind != :folder { io.make_folders(folder) }
  folder
}

pub fn SaveFolder.load_game(edit self) -> App? {
  contents = try @read(:game)
  saved = save_format.decode<SavedGame>(contents) else fail @damaged(:game)
  ThisWindow.expect_games([contents])
  app = App.resume(saved.workbench)
  @loaded_wins = app.wins()
  app
}

// These count the saved game's wins. A damaged game has none, and doesn't hide the rest.
pub fn SaveFolder.load_bests(self) -> Bests {
  wins = (@wins_of_unknown_game() catch _ { none }) else Bests.new()
  @read_bests().merged(@loaded_wins).merged(wins)
}

// Returns none if the bests are damaged or out of reach. A folder that was only removed can be
// reached, and has no bests.
pub fn SaveFolder.reload_bests(self) -> Bests? {
  _ = @reach() catch _ { return none }
  @load_bests() catch _ { none }
}

// Returns none unless the saved game is one that this window hasn't loaded or saved.
fn SaveFolder.wins_of_unknown_game(self) -> Bests? {
  contents = try @read(:game)
  if ThisWindow.expects_game(contents) { return none }
  App.resume((try save_format.decode<SavedGame>(contents)).workbench).wins()
}

pub fn SaveFolder.save_game(edit self, app: App) -> Saving {
  claim before io.save(_, _) { SaveFolder.hold returned _ }

  @replace_game(app) catch e { return :not_saved("{e}") }
  @record(app.wins()) catch e { return :only_game_saved("{e}") }
  :saved
}

// It leaves a game that this window hasn't loaded or saved, which is damaged or another window's.
fn SaveFolder.replace_game(edit self, app: App) {
  @hold()
  found = @read(:game)
  if found is some(game) and not ThisWindow.expects_game(game) { fail Obstacle.other_game }

  // A new game mustn't replace the only record of a win.
  wins = app.wins()
  if wins.merged(@loaded_wins) != wins { @record(@loaded_wins) }

  contents = save_format.encode(SavedGame { workbench: app.snapshot() })
  ThisWindow.expect_games(if found is some(game) { [game, contents] } else { [contents] })
  io.save(@path_of(:game), contents)
  @loaded_wins = Bests.new()
}

// Even with no wins, this fails if the bests are damaged, so that the player is warned.
fn SaveFolder.record(self, wins: Bests) {
  before = @read_bests()
  bests = before.merged(wins)
  if bests != before { io.save(@path_of(:bests), save_format.encode(bests)) }
}

fn SaveFolder.read_bests(self) -> Bests {
  contents = @read(:bests) else return Bests.new()
  save_format.decode<Bests>(contents) else fail @damaged(:bests)
}

// Moves a save to a name that nothing has yet, and returns its path there.
pub fn SaveFolder.set_aside(edit self, file: SaveFile) -> Text {
  @hold()
  var number = 0
  loop {
    number += 1
    kept: Path = @path_of(file, ".damaged-{number}")
    io.rename_new(@path_of(file), kept) catch io.Error { reason: :exists, .. } { continue }
    if file is :bests { @loaded_wins = Bests.new() }  // The bests start afresh.
    return kept.display()
  }
}

// Returns none if there's no such save.
fn SaveFolder.read(self, file: SaveFile) -> List<u8>? {
  folder = try @path
  io.read(@path_of(file)) catch e {
    if e.reason is :missing | :not_folder or is_out_of_reach(folder) { return none }
    fail @damaged(file, "can't be read ({e.reason})")
  }
}

// Such a folder is nowhere to save, and not a damaged save, which `--new` would have to move.
fn is_out_of_reach(folder: Path) -> Bool {
  _ = io.stat(folder) catch e { return e.reason is :denied | :invalid }
  false
}

fn SaveFolder.damaged(
  self,
  file: SaveFile,
  problem: Str = "has been cut short or changed",
) -> Damaged {
  Damaged { file, path: @path_of(file).display(), problem }
}

fn SaveFolder.path_of(self, file: SaveFile, suffix: Str = "") -> Path {
  folder = @path else panic("only a folder that has a place has files")
  "{folder}/{file.name}.save{suffix}"
}
