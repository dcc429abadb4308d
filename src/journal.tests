import clock { FakeRandom }
import system { FakeDisk }
import ./account { Retry, Run, Skip }
import ./calendar { Era }
import ./samples { at, calendar_of, ended, started, utc }

with Fs, Disk, FileInfo, FileControl = FakeDisk.new(), Random = FakeRandom.new()

// Saves a finished run and the intent of a second, and returns the file's bytes.
fn save_three_lines() -> List<u8> {
  io.make_folders("state")
  io.save("state/journal", "")
  var journal = Journal.open("state")
  for event in [started("10:00", :unsafe), ended("10:00", :completed), started("11:00", :unsafe)] {
    expect journal.append("mail", event)
  }

  io.read("state/journal")
}

fn saved_account() -> Account { Journal.open("state").account("mail") }

test "what's appended is there after a power cut" {
  _ = save_three_lines()
  Disk.restart(0)
  expect saved_account().through == at("11:00") and saved_account().is_running()
}

test "a writer sees another's records, and a refused event isn't saved" {
  _ = save_three_lines()
  var first = Journal.open("state"), second = Journal.open("state")
  expect first.append("mail", ended("11:00", :failed))
  expect not second.append("mail", ended("11:00", :completed))
  expect second.append("mail", started("12:00", :unsafe))
  expect io.read_text("state/journal").count("\n") == 5
}

test "a torn last line is cut off, unless the checkpoint has it" (lost: u8, is_zeroed: Bool) {
  var bytes = save_three_lines()
  torn_size = 1 + Int(lost) % 100
  torn_from = bytes.size - torn_size
  if is_zeroed { bytes[torn_from] = 0 } else { bytes.truncate(torn_from) }
  io.save("state/journal", bytes)
  expect Journal.open("state") fails Unusable(:shortened)

  // A crash that tore this intent would have left the checkpoint at the one before.
  first_line = bytes[..(bytes.find('\n') else panic("it's whole")) + 1]
  checkpoint.save(io.Folder.open_to_edit("state"), Checkpoint {
    size: first_line.size,
    crc: crc.crc32(0, first_line),
  })

  expect saved_account().through == at("10:00")
  var journal = Journal.open("state")
  expect journal.append("mail", started("12:00", :unsafe))
  expect saved_account().through == at("12:00")
}

test "any other damage is an error, and the file is left alone" {
  text = save_three_lines().into_text() else panic("it's JSON")
  lines = text.lines()
  (damaged, line_number) = each(
    (text.replace("T11", "T12"), 3),
    (text.replace("completed", "\u{0}"), 2),
    ("{text}{lines[0]}\n", 4),
    ("\n{text}", 1),
  )

  io.save("state/journal", damaged)
  expect Journal.open("state") fails Unusable(e) and e == :damaged(line_number)
  expect io.read_text("state/journal") == damaged
}

test "a writer notices that the journal was removed" {
  _ = save_three_lines()
  var journal = Journal.open("state")
  io.remove("state/journal")
  expect journal.append("mail", started("10:00", :unsafe)) fails Unusable(:shortened)
}

// Generated events have no calendars, so those have the next test.
test "any event reads back from its line" (
  now: Moment,
  job: Text,
  run: Run,
  skip: Skip,
  end: Ending,
  retry: Retry,
) {
  era = Era { from: now, calendar: none }
  event: Event = each(
    :started(run),
    :skipped(skip),
    :ended(end),
    :resolved(end),
    :retrying(retry),
    :gave_up(now),
    :scheduled(era),
    :scheduled(Era { ..era, past_time: min(now, run.due) }),
  )
  read_back = decode(encode(Record { at: now, job, event })) else panic("it isn't a record")
  expect read_back.at == now and read_back.job == job
  expect json.encode(read_back.event) == json.encode(event)
}

// A field such as 0-59 matches what * does, but has other rules for weekdays and clock changes.
test "a calendar has the same due times once it's been saved" {
  time_of_day = each("* *", "*/1 2", "0-59 2", "30 0-23", "30 */1", "5/20 1-3,7", "*/7,3 2")
  days = each(
    "* * *",
    "1-31 * mon",
    "*/1 * mon",
    "*/2 * 0-6",
    "28 * 0-7",
    "? * mon/2",
    "L mar,OCT ?",
    "* */3 5L",
    "13 * 7#4",
  )

  written = calendar_of("{time_of_day} {days}", "Europe/Berlin")
  event: Event = :scheduled(Era { from: at("09:00"), calendar: written })
  line = encode(Record { at: at("09:00"), job: "mail", event })
  some(Record { event: :scheduled(Era { calendar: some(saved), .. }), .. }) =
    decode(line) else panic("it isn't a calendar")

  rules = calendar.load_zone(saved.zone)
  for change in [utc("2027-03-28 01:00"), utc("2027-10-31 01:00")] {
    for hours in [-48, -1, 0, 1, 24, 48, 96] {
      after = change + 1h * hours - 1m
      expect saved.cron.next(rules, after) == written.cron.next(rules, after)
    }
  }
}

test "a line that's longer than the reader's buffer is read whole, or cut off if it's torn" {
  _ = save_three_lines()
  var journal = Journal.open("state")
  long = Ending { due: at("11:00"), outcome: :failed, detail: "x".repeat(each(4000, 70_000)) }
  expect journal.append("mail", :ended(long))
  expect not saved_account().is_running()

  bytes = io.read("state/journal")
  io.save("state/journal", bytes[..bytes.size - 1])
  expect saved_account().is_running()
}

test "a line with a good checksum is still damage if it isn't a record" {
  text = save_three_lines().into_text() else panic("it's JSON")
  body = each("", `{}`, `{"at":"2027-03-01T09:00:00Z","job":"mail","event":{"paused":{}}}`)
  io.save("state/journal", "{text}{checksum(body)} {body}\n")
  expect Journal.open("state") fails Unusable(:damaged(4))
}

test "a changed byte is damage anywhere before the last line, even if it's a newline" {
  saved = save_three_lines()
  last_line_start = (saved[..saved.size - 1].find_last('\n') else panic("there are three")) + 1
  (wrong, lost_from_end): (u8, Int) = (each(0, 'x', '\n'), each(0, 20))
  for index in 0..last_line_start {
    if saved[index] == wrong { continue }
    var bytes = copy saved[..saved.size - lost_from_end]
    bytes[index] = wrong
    io.save("state/journal", bytes)
    expect Journal.open("state") fails Unusable(e)
      and e == :damaged(saved[..index].count(byte => byte == '\n') + 1)
  }
}

test "a last line is cut off wherever it's torn, even if its text looks like a record" {
  before = save_three_lines()
  var journal = Journal.open("state")
  ending = Ending { due: at("11:00"), outcome: :failed, detail: `00000000 {"at":` }
  expect journal.append("mail", :ended(ending))
  whole = io.read("state/journal")

  for index in before.size..whole.size {
    zeros = List.filled(whole.size - index, u8(0))
    for torn in [
      whole[..index] + [],
      whole[..index] + zeros,
      whole[..before.size] + zeros + whole[before.size + zeros.size..],
    ] {
      io.save("state/journal", torn)
      expect saved_account().is_running() and io.read("state/journal") == before
    }
  }
}

test "a writer notices that a record was replaced, even if the journal is no shorter" {
  lines = (save_three_lines().into_text() else panic("it's JSON")).lines()
  var journal = Journal.open("state")
  other = encode(Record { at: Clock.now(), job: "another-job", event: started("11:00", :unsafe) })
  io.save("state/journal", "{lines[0]}\n{lines[1]}\n{other}\n")
  expect journal.append("mail", started("11:00", :unsafe)) fails Unusable(:shortened)
}

test "a journal of the same size with another intent has lost records" {
  lines = (save_three_lines().into_text() else panic("it's JSON")).lines()
  other = encode(Record { at: Clock.now(), job: "sync", event: started("11:00", :unsafe) })
  expect other.size == lines[2].size
  io.save("state/journal", "{lines[0]}\n{lines[1]}\n{other}\n")
  expect Journal.open("state") fails Unusable(:shortened)
}

test "a writer notices the loss of another's intent that it never saw" {
  before = save_three_lines()
  var journal = Journal.open("state"), other = Journal.open("state")
  expect other.append("sync", started("11:00", :unsafe))
  io.open_to_write("state/journal").resize(before.size)
  expect journal.append("sync", started("11:00", :unsafe)) fails Unusable(:shortened)
}

test "a checkpoint that's missing is saved again, and one that's damaged is an error" {
  _ = save_three_lines()
  saved = io.read("state/checkpoint")
  var journal = Journal.open("state")
  io.remove("state/checkpoint")
  expect journal.append("mail", ended("11:00", :completed))
  expect io.read("state/checkpoint") == saved

  io.save("state/checkpoint", saved[..each(0, 10)])
  expect Journal.open("state") fails checkpoint.Damaged {}
}

test "a writer carries on with a copy of the journal that has all its records" {
  _ = save_three_lines()
  var journal = Journal.open("state"), other = Journal.open("state")
  if each(false, true) { expect other.append("sync", started("11:00", :safe)) }
  io.save("state/journal", io.read("state/journal"))
  expect journal.append("mail", ended("11:00", :completed))
}

test "a reader starts again if a torn end is written over when it has read part of it" {
  io.save("state/journal", save_three_lines() + List.filled(100_000, u8(0)))

  // The file ends up either shorter or longer than it was.
  ending = Ending { due: at("11:00"), outcome: :failed, detail: "x".repeat(each(1, 70_000)) }
  var is_first = true
  snapshot = try_read("state", (_, _) => if replace(edit is_first, false) {
    var journal = Journal.open("state")
    expect journal.append("sync", started("11:00", :unsafe))
    for job in ["mail", "sync"] { expect journal.append(job, :ended(ending)) }
  })

  expect snapshot is none
  expect read("state").accounts.map((_, job) => job.unknown.size) == [0, 0]
}
