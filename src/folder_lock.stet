// The lock that gives the folder of saves to one window at a time.
part of save_folder

// A lock stays with its folder, even once another folder has taken that one's name.
type FolderLock { lock: io.Lock, folder: Metadata }

// Makes the folder if it's missing, and keeps other windows out until the program ends.
// Each save does this again, in case the folder has been removed or replaced, or has come within
// reach.
pub fn SaveFolder.hold(self) {
  folder = @reach()
  lock = io.lock("{folder}/", 0s) catch io.Error { reason: :busy, .. } {
    // This window's own lock keeps it out too.
    found = file_details.metadata(folder, follow: true)
    if found is some(locked) and ThisWindow.has_lock_on(locked) { return }
    fail Obstacle.other_window
  }

  ThisWindow.keep_lock(FolderLock { folder: file_details.metadata_of(lock.file), lock })
}
