// A small file beside the journal, which says how far the journal had got at its latest intent. The
// journal alone can't tell an end that was lost from one that was never written.
import io
import json { Json }

// The size and the checksum of the journal, up to the end of an intent's line.
pub data Checkpoint { size: Size, crc: u32 }

Checkpoint is Json { is_saved = true }

pub data Damaged {}

pub Damaged is Shown {
  fn text(self) -> LogLine { "the checkpoint of the journal is damaged; {way_out}" }
}

pub const way_out: LogLine = "move the state folder aside, and every job starts afresh from then"

// Returns none before the first intent, and in a folder that only older versions have used.
pub fn read(folder: io.Folder) -> Checkpoint? {
  // `io.read` and `read_all` have time limits, which a suspended report could run into.
  file = folder.open("checkpoint") catch io.Error { reason: :missing, .. } { return none }
  saved = file.read_exact(0, file.size()) else fail Damaged {}
  json.decode_saved<Checkpoint>(saved) catch _ { fail Damaged {} }
}

// A crash leaves the old checkpoint or the new one, and a reader never sees part of either.
pub fn save(folder: io.Folder, reached: Checkpoint) {
  claim if succeeds { io.Folder.save(durable: true) returned _ }

  folder.save("checkpoint", json.encode(reached))
}
