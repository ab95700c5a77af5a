// What this window remembers for as long as it runs: its lock, and the saved games that it knows.
part of save_folder

// The screen copies its state at each key, and goes back to the copy after a panic. A lock can't be
// copied, and a save can't be taken back, so these are kept apart.
pub shared port ThisWindow = WindowState { keep_lock, has_lock_on, expect_games, expects_game }

pub type WindowState {
  lock: FolderLock? = none,
  // What the saved game may hold, if only this window has changed it. That can be two things, since
  // a save that fails may still have replaced the file.
  games: List<List<u8>> = [],
}

fn WindowState.keep_lock(edit self, take lock: FolderLock) { @lock = lock }

fn WindowState.has_lock_on(self, folder: Metadata) -> Bool {
  @lock is some(held) and held.folder.is_same_file(folder)
}

fn WindowState.expect_games(edit self, take games: List<List<u8>>) { @games = games }

fn WindowState.expects_game(self, contents: List<u8>) -> Bool { @games.has(contents) }

default ThisWindow = WindowState {}
