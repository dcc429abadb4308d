// The jobs file, in which each job is a [name] followed by `key = value` lines.
import io
import json { Json }
import system
import time
import zone
import ./calendar { Calendar }

// Which of several missed due times to run.
pub type Missed = all | latest

// Whether it's harmless to run the job twice for one due time.
pub type Repeat = safe | unsafe

pub Repeat is Json

// How many more attempts a due time gets after failing.
pub type Retries = Int where 0 <= it <= 1000

const default_retry_delay = 1m

pub data Policy {
  missed: Missed,
  max_late: Duration,
  repeat: Repeat,
  retries: Retries = 0,
  retry_delay: Duration = default_retry_delay,
} where max_late > 0s

// Whether a job that's added waits for its next time, or is also due at its most recent one.
pub type FirstDue = next | previous

pub data Job {
  name: Text,
  command: Text,
  calendar: Calendar,
  first_due: FirstDue,
  policy: Policy,
  timeout: Duration,
}

// Returns the past time that the job asks for, if it's added now.
pub fn Job.past_time(self, now: Moment) -> Moment? {
  claim if succeeds and result is not none { @first_due == :previous }

  if @first_due == :previous { @calendar.latest_time(now) } else { none }
}

pub data Unreadable { message: Text }

Unreadable is Shown {
  fn text(self) -> LogLine { "{system.unquoted_line(@message)}" }
}

data Mistake { line_number: Int, message: Text }

type Key =
  | command
  | calendar
  | zone
  | missed
  | max_late
  | repeat
  | timeout
  | retries
  | retry_delay
  | first_due

type Entry { key: Key, value: Text, line_number: Int }
type Section { name: Text, line_number: Int, entries: List<Entry> = [] }

pub spec fn is_by_name(jobs: Map<Text, Job>) -> Bool {
  every name, job in jobs { job.name == name }
}

// Returns the jobs by name, in the file's order.
pub fn read(file: Path) -> Map<Text, Job> {
  claim if succeeds { is_by_name(result) }

  text = io.read_text(file) catch e { fail Unreadable { message: "{e.unquoted()}" } }
  parse(text) catch e {
    fail Unreadable { message: "{file.display()}:{e.line_number}: {e.message}" }
  }
}

fn parse(text: Str) -> Map<Text, Job> {
  claim if succeeds { is_by_name(result) }

  var jobs = Map<Text, Job>()
  for section in split_sections(text) {
    if jobs.has(section.name) {
      fail Mistake { line_number: section.line_number, message: "{section.name} is declared twice" }
    }

    jobs[section.name] = section.job()
  }

  jobs
}

fn split_sections(text: Str) -> List<Section> {
  var sections = List<Section>()
  for index, untrimmed in text.lines() {
    line = untrimmed.trim()
    line_number = index + 1
    if line.is_empty() or line.starts_with("#") { continue }
    if line.starts_with("[") {
      sections.push(Section { name: parse_name(line, line_number), line_number })
    } else if sections.is_empty() {
      fail Mistake { line_number, message: "expected a job's [name] first" }
    } else {
      sections[sections.size - 1].add(parse_entry(line, line_number))
    }
  }

  sections
}

fn parse_name(line: Str, line_number: Int) -> Text {
  if line.strip_prefix("[")?.strip_suffix("]") is some(name) and is_name(name) { return name }
  fail Mistake {
    line_number,
    message: "expected a [name] of letters, digits, _, . and -, that starts with a letter or digit",
  }
}

fn is_name(name: Str) -> Bool {
  first = name.get(0) else return false
  (first.is_letter() or first.is_digit())
    and name.bytes.all(byte => byte.is_letter() or byte.is_digit() or byte is '_' | '.' | '-')
}

fn parse_entry(line: Str, line_number: Int) -> Entry {
  (word, some(value)) = line.cut('=')
    else fail Mistake { line_number, message: "expected key = value" }
  key = Key.from_name(word.trim()) else {
    known = Key.all.map(key => key.name).join(", ")
    fail Mistake { line_number, message: "{word.trim()} isn't one of {known}" }
  }

  Entry { key, value: value.trim(), line_number }
}

fn Section.add(edit self, take entry: Entry) {
  if @get(entry.key) is not none { fail entry.mistake("is given twice") }
  if entry.value.is_empty() { fail entry.mistake("has no value") }
  if entry.value.has(0) { fail entry.mistake("has a NUL byte") }
  @entries.push(entry)
}

fn Section.get(self, key: Key) -> read Entry? { @entries.first_where(entry => entry.key == key) }

fn Section.required(self, key: Key) -> read Entry {
  @get(key) else fail Mistake { line_number: @line_number, message: "{@name} has no {key.name}" }
}

fn Section.job(self) -> Job {
  Job {
    name: @name,
    command: @required(:command).value,
    calendar: Calendar {
      cron: @required(:calendar).cron(),
      zone: if @get(:zone) is some(entry) { entry.zone_name() } else { "UTC" },
    },
    first_due: if @get(:first_due) is some(entry) { entry.first_due() } else { :next },
    policy: @policy(),
    timeout: if @get(:timeout) is some(entry) { entry.duration() } else { forever },
  }
}

// Only retries have defaults, since a wrong guess at the rest would lose or repeat work.
fn Section.policy(self) -> Policy {
  missed = @required(:missed).missed()
  max_late = @required(:max_late).duration()
  repeat = @required(:repeat).repeat()
  retries = if @get(:retries) is some(entry) { entry.retries(repeat) } else { 0 }
  retry_delay = if @get(:retry_delay) is some(entry) { entry.delay() } else { default_retry_delay }
  Policy { missed, max_late, repeat, retries, retry_delay }
}

fn Entry.mistake(self, complaint: Str) -> Mistake {
  Mistake { line_number: @line_number, message: "{@key.name} {complaint}" }
}

fn Entry.cron(self) -> zone.Cron {
  cron = zone.parse_cron(@value) catch e { fail @mistake("is invalid: {e}") }
  if cron.next(zone.Zone.new_utc(), Moment.epoch()) is none { fail @mistake("is never due") }
  cron
}

// The journal will need the zone for good, so it can't be one that only the system has.
fn Entry.zone_name(self) -> Text {
  if calendar.built_in_zone(@value) is none {
    fail @mistake("must be a name such as Europe/Berlin")
  }

  @value
}

fn Entry.first_due(self) -> FirstDue {
  FirstDue.from_name(@value) else fail @mistake("must be next or previous")
}

fn Entry.missed(self) -> Missed {
  Missed.from_name(@value) else fail @mistake("must be all or latest")
}

fn Entry.repeat(self) -> Repeat {
  Repeat.from_name(@value) else fail @mistake("must be safe or unsafe")
}

fn Entry.retries(self, repeat: Repeat) -> Retries {
  if @value.parse_digits(10) is some(number) and Retries.of(number) is some(count) {
    if count == 0 or repeat == :safe { return count }
    fail @mistake("is above 0, so the job must be safe")
  }

  fail @mistake("must be a whole number from 0 to 1000")
}

fn Entry.delay(self) -> Duration {
  if time.parse_duration(@value) is some(delay) and delay > 0s { return delay }
  fail @mistake("must be a time above zero such as 90s, 12h or 7d")
}

// Zero is refused because every run starts a moment late, and takes some time.
fn Entry.duration(self) -> Duration {
  if @value == "forever" { return forever }
  if time.parse_duration(@value) is some(duration) and duration > 0s { return duration }
  fail @mistake("must be forever, or a time above zero such as 90s, 12h or 7d")
}
