// Notices that the state folder's path has stopped leading to the folder that was opened. Everyone
// else goes by the path, so they would no longer see that folder's lock or its records.
import io
import tasks

// A rename and the link that's left behind are two steps, with nothing at the path in between.
pub const usual_link_wait = 2s

// Long enough for `rm -r` to get from the folder's files to the folder.
const removal_wait = 500ms

pub data Moved { path: Text }

pub Moved is Shown {
  fn text(self) -> LogLine { "the state folder was moved or replaced: {@path}" }
}

// Keep the folder open, or a new one could be given its identity.
pub type Place { path: Path, identity: io.Stat }

pub fn Place.of(path: Path, folder: io.Folder) -> Place {
  Place { path, identity: folder.stat() else fail Moved { path: path.display() } }
}

pub fn Place.is_unmoved(self) -> Bool {
  io.stat(@path) is some(found) and found.is_same_file(@identity)
}

// If nothing is at the path, a link has `link_wait` to appear there.
pub fn Place.check_unmoved(self, link_wait: Duration = usual_link_wait) {
  if @is_unmoved() { return }
  deadline = Clock.monotonic() + link_wait
  while not io.exists(@path) and Clock.monotonic() < deadline and tasks.sleep(100ms) is :woke {}
  if not @is_unmoved() { fail Moved { path: @path.display() } }
}

// Call this before reporting a lost or failing journal, which is how a move may first show.
pub fn Place.check_not_being_removed(self) {
  _ = tasks.sleep(removal_wait)
  @check_unmoved()
}
