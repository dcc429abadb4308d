// The journal's format. Each line is a checksum and a record in JSON. It's synced before the next
// is added, so a crash can tear only the last one.
part of journal

pub data Record { at: Moment, job: Text, event: Event }

Record is Json { is_saved = true }

const checksum_size = 8

fn checksum(body: [u8]) -> Text { Int(crc.crc32(0, body)).hex(checksum_size) }

// Returns the record's line, without its newline. Nothing is proved of a cron schedule's text, so
// the line is read back first. One that read as something else would mislead every later runner.
fn encode(record: Record) -> Text {
  claim if succeeds {
    decode(result) is some(read_back)
      and read_back.job == record.job
      and is_saved_form(read_back.event, record.event)
  }

  body = json.encode(record)
  line = "{checksum(body)} {body}"
  if decode(line) is some(read_back) and is_same(read_back, record) { return line }
  fail error.other("a record of {record.job} wouldn't read back")
}

// Whether two events are identical, except that cron schedules need only print alike.
spec fn is_saved_form(saved: Event, event: Event) -> Bool {
  if saved is :scheduled(a) and event is :scheduled(b) {
    a.from == b.from and a.past_time == b.past_time and calendar.is_same(a.calendar, b.calendar)
  } else {
    identical(saved, event)
  }
}

// Schedules have no `==`, so nor do records.
fn is_same(first: Record, second: Record) -> Bool {
  first.job == second.job and match (first.event, second.event) {
    (:scheduled(a), :scheduled(b)) =>
      a.from == b.from and a.past_time == b.past_time and calendar.is_same(a.calendar, b.calendar)
    (:skipped(a), :skipped(b)) => a == b
    (:started(a), :started(b)) => a == b
    (:ended(a), :ended(b)) | (:resolved(a), :resolved(b)) => a == b
    (:retrying(a), :retrying(b)) => a == b
    (:gave_up(a), :gave_up(b)) => a == b
    else => false
  }
}

fn decode(line: [u8]) -> Record? {
  // A record never looks like two lines, or like one that a power cut tore.
  if line.has('\n') or line.has(0) { return none }
  (sum, some(body)) = line.cut(' ') else return none
  if sum != checksum(body).bytes { return none }
  json.decode_saved<Record>(body) catch _ { return none }
}

spec fn is_whole(text: [u8]) -> Bool {
  (text.is_empty() or text.last() == '\n') and not text.has(0)
}

// Whether this may be what a crash left of one line: it has no newline, or a power cut's zeros.
spec fn is_torn(rest: [u8]) -> Bool {
  rest.find('\n') is not some(newline) or (newline == rest.size - 1 and rest.has(0))
}

// A crash tears only one line. So if a record starts past the first checksum, a newline was lost
// from a line that had been synced. Strings can't hold this text, since their quotes are escaped.
fn has_second_record(line: [u8]) -> Bool {
  line.size > checksum_size and line[checksum_size + 1..].contains(` {"at":`)
}
