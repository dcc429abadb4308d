// The lock that keeps runners apart, and tells the other commands whether one is alive. A runner
// holds it alone for as long as it lives, and everyone else shares it. It's on the state folder,
// because someone might delete a lock file that looked stale.
//
// A runner locks the open folder that it writes through, so that no move can leave it holding one
// folder and writing in another. A report or `resolve` locks the path, since it's asking about
// whichever folder is there now, and it checks afterward that its journal is still at that path.
import error
import io

// Long enough for a reader to let go of the lock, or for a killed runner's commands to die.
const lock_wait = 2s

// Takes the lock for a runner, and fails if another is alive.
pub fn hold(folder: io.Folder) -> io.Lock { lock_open_folder(folder, shared: false) }

// Like `keep_runners_out`, but for a runner that's starting. It waits for one that's dying, and
// fails if one is still alive.
pub fn wait_for_no_runner(folder: io.Folder) -> io.Lock { lock_open_folder(folder, shared: true) }

fn lock_open_folder(folder: io.Folder, shared: Bool) -> io.Lock {
  folder.lock(lock_wait, shared) catch io.Error { reason: :busy, .. } {
    fail error.other("another runner, or a job that it started, is using {folder.name}")
  }
}

// Returns none if a runner is alive. Otherwise none can start until the result is dropped.
pub fn keep_runners_out(path: Path) -> io.Lock? {
  io.lock("{path}/", 0s, shared: true) catch io.Error { reason: :busy, .. } { return none }
}
