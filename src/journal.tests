import clock { FakeRandom }
import system { FakeDisk }
import ./samples { at, ended, started }

with Fs, Disk, FileInfo, FileControl = FakeDisk.new(), Random = FakeRandom.new()

// Saves a finished run and the intent of a second, and returns the file's bytes.
fn save_three_lines() -> List<u8> {
  io.make_folders("state")
  var journal = Journal.open("state")
  for event in [started("10:00", :unsafe), ended("10:00", :completed), started("11:00", :unsafe)] {
    expect journal.append("mail", event)
  }

  io.read("state/journal")
}

fn saved_account() -> Account { Journal.open("state").account("mail") }

test "what's appended is there after a power cut" {
  _ = save_three_lines()
  Disk.restart(0)
  expect saved_account().through == at("11:00") and saved_account().is_running()
}

test "a writer sees another's records, and a refused event isn't saved" {
  _ = save_three_lines()
  var first = Journal.open("state"), second = Journal.open("state")
  expect first.append("mail", ended("11:00", :failed))
  expect not second.append("mail", ended("11:00", :completed))
  expect second.append("mail", started("12:00", :unsafe))
  expect io.read_text("state/journal").count("\n") == 5
}

test "a torn last line is cut off" (lost: u8, is_zeroed: Bool) {
  var bytes = save_three_lines()
  torn_size = 1 + Int(lost) % 100
  torn_from = bytes.size - torn_size
  if is_zeroed { bytes[torn_from] = 0 } else { bytes.truncate(torn_from) }
  io.save("state/journal", bytes)

  expect saved_account().through == at("10:00")
  var journal = Journal.open("state")
  expect journal.append("mail", started("12:00", :unsafe))
  expect saved_account().through == at("12:00")
}

test "any other damage is an error, and the file is left alone" {
  text = save_three_lines().into_text() else panic("it's JSON")
  lines = text.lines()
  (damaged, line_number) = each(
    (text.replace("T11", "T12"), 3),
    (text.replace("completed", "\u{0}"), 2),
    ("{text}{lines[0]}\n", 4),
    ("\n{text}", 1),
  )

  io.save("state/journal", damaged)
  expect Journal.open("state") fails Unusable(e) and e == :damaged(line_number)
  expect io.read_text("state/journal") == damaged
}

test "a writer notices that the journal was removed" {
  _ = save_three_lines()
  var journal = Journal.open("state")
  io.remove("state/journal")
  expect journal.append("mail", started("10:00", :unsafe)) fails Unusable(:shortened)
}
