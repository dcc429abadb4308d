// Journals for a test to begin with, and the one that a runner has left.
import crc
import server/scenarios { read_file_bytes }
import ./machine { journal_file }

with scenarios

pub fn saved_journal() -> List<u8> {
  read_file_bytes(journal_file) else panic("there's no journal")
}

// Returns a whole line of the journal, for an event that's given in JSON.
pub fn journal_line(name: Str, event: Str, saved_at: Str = "1970-01-01T00:00:00Z") -> Text {
  body = `{"at":"` + saved_at + `","job":"` + name + `","event":` + event + `}`
  "{Int(crc.crc32(0, body)).hex(8)} {body}\n"
}

// The job has missed the first days of 2020 and 2021.
pub fn two_missed_years(name: Str) -> Text {
  yearly = `"calendar":{"cron":"0 0 1 1 *","zone":"UTC"}`
  journal_line(name, `{"scheduled":{"from":"2019-06-01T00:00:00Z",` + yearly + `}}`)
    + journal_line(name, `{"scheduled":{"from":"2021-06-01T00:00:00Z"}}`)
}

// An earlier version left this journal and no other file. It has two missed times.
pub const old_journal = [
  `820370d3 {"at":"1970-01-01T00:00:00Z","job":"diary","event":{"scheduled":`,
  `{"from":"2019-06-01T00:00:00Z","calendar":{"cron":"0 0 1 1 *","zone":"UTC"}}}}`,
  "\n",
  `30cacf65 {"at":"1970-01-01T00:00:00Z","job":"diary","event":{"scheduled":`,
  `{"from":"2021-06-01T00:00:00Z"}}}`,
  "\n",
].join("")

pub const old_intent = [
  `e5aa3dad {"at":"1970-01-01T00:00:00Z","job":"diary","event":{"started":`,
  `{"due":"2020-01-01T00:00:00Z","repeat":"unsafe"}}}`,
  "\n",
].join("")
