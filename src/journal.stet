// The file that remembers every event. Each line is a checksum and a record in JSON, and is synced
// before the next is added, so a crash can tear only the last one.
import crc
import error
import io
import json { Json }
import ./account { Account, Ending, Event }
import ./calendar

pub data Record { at: Moment, job: Text, event: Event }

Record is Json { is_saved = true }

pub type Unusable = damaged(line_number: Int) | shortened

Unusable is Shown {
  fn text(self) -> LogLine {
    match self {
      :damaged(line_number) => "the journal is damaged at line {line_number}"
      :shortened => "the journal lost records while it was in use"
    }
  }
}

const no_account = Account.new()

fn checksum(body: [u8]) -> Text { Int(crc.crc32(0, body)).hex(8) }

// Returns the record's line, without its newline. Nothing is proved of a cron schedule's text, so
// the line is read back first. One that read as something else would mislead every later runner.
fn encode(record: Record) -> Text {
  claim if succeeds {
    decode(result) is some(read_back)
      and read_back.job == record.job
      and is_saved_form(read_back.event, record.event)
  }

  body = json.encode(record)
  line = "{checksum(body)} {body}"
  if decode(line) is some(read_back) and is_same(read_back, record) { return line }
  fail error.other("a record of {record.job} wouldn't read back")
}

// Whether two events are identical, except that cron schedules need only print alike.
spec fn is_saved_form(saved: Event, event: Event) -> Bool {
  if saved is :scheduled(a) and event is :scheduled(b) {
    a.from == b.from and calendar.is_same(a.calendar, b.calendar)
  } else {
    identical(saved, event)
  }
}

// Schedules have no `==`, so nor do records.
fn is_same(first: Record, second: Record) -> Bool {
  first.job == second.job and match (first.event, second.event) {
    (:scheduled(a), :scheduled(b)) => a.from == b.from and calendar.is_same(a.calendar, b.calendar)
    (:skipped(a), :skipped(b)) => a == b
    (:started(a), :started(b)) => a == b
    (:ended(a), :ended(b)) | (:resolved(a), :resolved(b)) => a == b
    else => false
  }
}

fn decode(line: [u8]) -> Record? {
  // A record never looks like two lines, or like one that a power cut tore.
  if line.has('\n') or line.has(0) { return none }
  (sum, some(body)) = line.cut(' ') else return none
  if sum != checksum(body).bytes { return none }
  json.decode_saved<Record>(body) catch _ { return none }
}

// What the lines so far add up to. `end` is where the last whole one ends.
type Replay { accounts: Map<Text, Account> = Map(), end: Size = 0, line_count: Int = 0 }

// Returns false if the job's account refuses the record.
fn Replay.add(edit self, record: Record, line_size: Size) -> Bool {
  if not @accounts.get_or_insert(record.job, Account.new()).apply(record.event) { return false }
  @end += line_size
  @line_count += 1
  true
}

// Reads the lines that are new, and stops at a torn end. That's a last line with no newline, or
// with the zeros that a power cut leaves. Any other bad line is an error, since it may have been
// the only sign that a job has run.
fn Replay.read_on(edit self, file: io.File, visit: fn(Record)) {
  size = file.size()
  var lines = file.reader(at: @end)
  while lines.read_until('\n') is some(line) {
    line_end = @end + line.size + 1
    if line_end > size or (line_end == size and line.has(0)) { return }
    damage = Unusable.damaged(@line_count + 1)
    record = decode(line) else fail damage
    if not @add(record, line.size + 1) { fail damage }
    visit(record)
  }
}

// Long enough for a reader to let go of the runner's lock, or for a killed runner's commands to
// die.
const lock_wait = 2s

// A runner holds this lock for as long as it lives. It's on the folder, because someone might
// delete a lock file that looked stale.
pub fn lock_for_runner(folder: Path) -> io.Lock {
  io.make_private_folders(folder)
  io.lock("{folder}/", lock_wait) catch io.Error { reason: :busy, .. } {
    fail error.other("another runner, or a job that it started, is using {folder.display()}")
  }
}

// Returns none if a runner is alive. Otherwise none can start until the result is dropped.
pub fn keep_runners_out(folder: Path) -> io.Lock? {
  io.lock("{folder}/", 0s, shared: true) catch io.Error { reason: :busy, .. } { return none }
}

pub data Snapshot { accounts: Map<Text, Account>, is_runner_alive: Bool }

// Passes each event to `visit` with its job's name, and changes nothing. If no runner is alive, a
// run that has no result is ended as unknown, just as the next runner will record it.
pub fn read(folder: Path, visit: fn(Str, Event)) -> Snapshot {
  file = io.open("{folder}/journal") catch io.Error { reason: :missing, .. } {
    return Snapshot { accounts: Map(), is_runner_alive: false }
  }

  // This keeps writers out, so no run can start or end between the two looks that follow.
  file.lock(shared: true)
  is_runner_alive = keep_runners_out(folder) is none
  var replay = Replay {}
  replay.read_on(file, record => visit(record.job, record.event))
  var snapshot = Snapshot { accounts: take replay.accounts, is_runner_alive }
  if is_runner_alive { return snapshot }

  for name, edit job in snapshot.accounts {
    crash: Event = :ended(Ending.of_crash(job.through))
    if job.apply(crash) { visit(name, crash) }
  }

  snapshot
}

// The journal, open for adding. Other processes may add to it too, between this one's turns.
pub type Journal { file: Path, replay: Replay, bookmark: io.Bookmark? }

pub fn Journal.open(folder: Path) -> Journal {
  var journal = Journal { file: "{folder}/journal", replay: Replay {}, bookmark: none }
  turn = journal.take_turn()
  journal.bookmark = turn.into_bookmark()
  journal
}

pub fn Journal.accounts(self) -> read Map<Text, Account> { @replay.accounts }

// A job that has no records has an empty account.
pub fn Journal.account(self, job: Str) -> read Account { @replay.accounts.get(job) else no_account }

// Returns true once the event is on the disk, or false if the job's account refuses it. After a
// failure, the accounts may be ahead of the disk, so this Journal mustn't be used again.
pub fn Journal.append(edit self, job: Str, event: Event) -> Bool {
  // An event counts as saved only if its account took it, and it was then written and synced.
  claim if succeeds and result {
    (last Account.apply(_, applied) returned true and identical(applied, event))
      and io.Appender.add returned _
  }

  // All that's written is one line, which reads back as this job's event.
  claim io.Appender.add.calls.size <= 1
  claim before io.Appender.add(_, written) {
    written.last() == '\n'
      and decode(written[..written.size - 1]) is some(read_back)
      and read_back.job == job
      and is_saved_form(read_back.event, event)
  }

  claim after io.Appender.add(_, _) returned _ { io.Appender.sync called }
  claim if succeeds { io.Appender.sync never failed }

  var turn = @take_turn()
  record = Record { at: Clock.now(), job, event }
  line = encode(record) + "\n"
  is_accepted = @replay.add(record, line.size)
  if is_accepted {
    turn.add(line)
    turn.sync()
  }

  @bookmark = turn.into_bookmark()
  is_accepted
}

// Locks the file, and catches up with whatever has happened to it.
fn Journal.take_turn(edit self) -> io.Appender {
  var turn = io.open_appender(@file, @bookmark.take())
  if turn.change is :same { return turn }

  known_end = @replay.end
  if turn.change is :other { @replay = Replay {} }
  @replay.read_on(turn.file, _ => {})
  if @replay.end < known_end { fail Unusable.shortened }

  // A writer that was killed may have left its last line torn, or whole but not yet synced.
  turn.cut_to(@replay.end)
  turn.sync()
  turn
}
