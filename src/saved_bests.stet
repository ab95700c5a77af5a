// Which wins count toward the bests. A win is saved with its game first, and counts from then on,
// even if the file of bests doesn't have it yet.
import ./bests { Bests }
import ./save_folder { SaveFolder }
import ./save_status { Saving }

// Returns the file of bests, along with the wins of a saved game that this window doesn't know.
// `--scores` knows none. It fails if the bests are damaged.
pub fn from_both_files(folder: SaveFolder) -> Bests {
  wins = folder.wins_of_unknown_game() else Bests.new()
  folder.recorded_bests().merged(wins)
}

// What a window compares its wins with.
pub type BestsToBeat {
  // The bests as they were when they could last be read.
  pub readonly last_read: Bests,
  // The wins of the game that this window loaded, until a save replaces that game.
  pub readonly loaded_wins: Bests,
}

// It fails if the bests are damaged.
pub fn BestsToBeat.read(folder: SaveFolder, loaded_wins: Bests) -> BestsToBeat {
  BestsToBeat { last_read: from_both_files(folder).merged(loaded_wins), loaded_wins }
}

// For a window that found the bests damaged, and so has never read them.
pub fn BestsToBeat.unread(loaded_wins: Bests) -> BestsToBeat {
  BestsToBeat { last_read: Bests.new(), loaded_wins }
}

// If the bests are damaged or out of reach, the last that could be read stand.
pub fn BestsToBeat.update_if_readable(edit self, folder: SaveFolder) {
  if not folder.can_be_reached() { return }
  latest = BestsToBeat.read(folder, @loaded_wins) catch _ { return }
  @last_read = latest.last_read
}

pub fn BestsToBeat.note_save(edit self, saving: Saving) {
  if saving is :saved | :only_game_saved(_) { @loaded_wins = Bests.new() }
}
