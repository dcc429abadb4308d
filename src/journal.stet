// The file that remembers every event. Each line is a checksum and a record in JSON, and is synced
// before the next is added, so a crash can tear only the last one. An intent is also noted in the
// checkpoint before its command starts, so that losing it can't pass for a crash.
import crc
import error
import io
import json { Json }
import system
import ./account { Account, Ending, Event }
import ./calendar
import ./checkpoint { Checkpoint, way_out }
import ./place { Place }
import ./runner_lock

pub data Record { at: Moment, job: Text, event: Event }

Record is Json { is_saved = true }

pub type Unusable = damaged(line_number: Int) | shortened

Unusable is Shown {
  fn text(self) -> LogLine {
    match self {
      :damaged(line_number) => "the journal is damaged at line {line_number}; {way_out}"
      :shortened => "the journal has lost records; {way_out}"
    }
  }
}

const no_account = Account.new()

const checksum_size = 8

fn checksum(body: [u8]) -> Text { Int(crc.crc32(0, body)).hex(checksum_size) }

// Returns the record's line, without its newline. Nothing is proved of a cron schedule's text, so
// the line is read back first. One that read as something else would mislead every later runner.
fn encode(record: Record) -> Text {
  claim if succeeds {
    decode(result) is some(read_back)
      and read_back.job == record.job
      and is_saved_form(read_back.event, record.event)
  }

  body = json.encode(record)
  line = "{checksum(body)} {body}"
  if decode(line) is some(read_back) and is_same(read_back, record) { return line }
  fail error.other("a record of {record.job} wouldn't read back")
}

// Whether two events are identical, except that cron schedules need only print alike.
spec fn is_saved_form(saved: Event, event: Event) -> Bool {
  if saved is :scheduled(a) and event is :scheduled(b) {
    a.from == b.from and a.past_time == b.past_time and calendar.is_same(a.calendar, b.calendar)
  } else {
    identical(saved, event)
  }
}

// Schedules have no `==`, so nor do records.
fn is_same(first: Record, second: Record) -> Bool {
  first.job == second.job and match (first.event, second.event) {
    (:scheduled(a), :scheduled(b)) =>
      a.from == b.from and a.past_time == b.past_time and calendar.is_same(a.calendar, b.calendar)
    (:skipped(a), :skipped(b)) => a == b
    (:started(a), :started(b)) => a == b
    (:ended(a), :ended(b)) | (:resolved(a), :resolved(b)) => a == b
    (:retrying(a), :retrying(b)) => a == b
    (:gave_up(a), :gave_up(b)) => a == b
    else => false
  }
}

fn decode(line: [u8]) -> Record? {
  // A record never looks like two lines, or like one that a power cut tore.
  if line.has('\n') or line.has(0) { return none }
  (sum, some(body)) = line.cut(' ') else return none
  if sum != checksum(body).bytes { return none }
  json.decode_saved<Record>(body) catch _ { return none }
}

// Lists a job's events in some whole lines of a journal.
spec fn events_in(text: [u8], job: Str) -> [Event] {
  decreases text.size

  if text.is_empty() { return [] }
  start = (text[..text.size - 1].find_last('\n') else -1) + 1
  events_in(text[..start], job) + event_in(text[start..text.size - 1], job)
}

spec fn event_in(line: [u8], job: Str) -> [Event] {
  if line.size <= 1 << 48 and decode(line) is some(record) and record.job == job {
    [record.event]
  } else {
    []
  }
}

spec fn is_whole(text: [u8]) -> Bool {
  (text.is_empty() or text.last() == '\n') and not text.has(0)
}

// Whether this may be what a crash left of one line: it has no newline, or a power cut's zeros.
spec fn is_torn(rest: [u8]) -> Bool {
  rest.find('\n') is not some(newline) or (newline == rest.size - 1 and rest.has(0))
}

// What the lines so far add up to. `end` is where the last whole one ends.
type Replay {
  accounts: Map<Text, Account> = Map(),
  failed_at: Map<Text, Moment> = Map(),  // when an attempt last left each job retrying
  end: Size = 0,
  line_count: Int = 0,
  crc: u32 = 0,  // of all those lines
  last_intent: Checkpoint? = none,
  awaited: Checkpoint? = none,  // a saved checkpoint that the lines have yet to reach
  text: ProofOnly<List<u8>> = proof_only([]),
}
  claim is_whole(@text) and @end == @text.size

  // Each job's account has taken exactly the events that those lines have for it.
  claim every job: Text {
    identical(accepted_by(@accounts, job), events_in(@text, job))
  }

spec fn accepted_by(accounts: Map<Text, Account>, job: Str) -> [Event] {
  if accounts.get(job) is some(found) { found.accepted } else { [] }
}

proof fn one_more_line(text: [u8], line: [u8], job: Str) {
  require is_whole(text), not line.has('\n')
  claim identical(events_in(text + line + ['\n'], job), events_in(text, job) + event_in(line, job))
}

// A job that has no records has an empty account.
fn Replay.account(self, job: Str) -> read Account { @accounts.get(job) else no_account }

// The checkpoint is compared with the very lines that are replayed, since the file could change
// between two readings.
fn Replay.look_out_for(edit self, saved: Checkpoint?) {
  @awaited = if saved == @last_intent { none } else { saved }
}

// This is the only way that an account changes, for a writer as for a reader. It returns none if
// the line isn't a record, or the job's account refuses it.
fn Replay.add(edit self, line: [u8]) -> Record? {
  claim @text == if result is none { old @text } else { old @text + line + ['\n'] }
  claim result is none or identical(result, decode(line))

  record = try decode(line)
  if not @accounts.get_or_insert(record.job, Account.new()).apply(record.event) { return none }
  prove every job: Text {
    identical(events_in(@text + line + ['\n'], job), events_in(@text, job) + event_in(line, job))
  } by {
    one_more_line(@text, line, job)
  }

  @text = proof_only(@text + line + ['\n'])
  @end += line.size + 1
  @line_count += 1
  @crc = crc.crc32(crc.crc32(@crc, line), "\n")
  if record.event is :retrying(_) { @failed_at[record.job] = record.at }
  if record.event is :started(_) {
    @last_intent = Checkpoint { size: @end, crc: @crc }
    if @awaited == @last_intent { @awaited = none }
  }

  record
}

// Reads the lines that are new, and stops at a torn end. Any other bad line is an error, since it
// may have been the only sign that a job has run.
fn Replay.read_on(edit self, file: io.File, visit: fn(Record)) {
  claim never uses files except [files.read, visit]
  claim every contents: List<u8> {
    if succeeds and io.holds(file.name, contents) and (old @text).is_prefix_of(contents) {
      @text.is_prefix_of(contents) and is_torn(contents[@end..])
    }
  }

  size = file.size()
  var input = file.reader(at: @end)
  loop {
    invariant input.name == file.name and input.end == system.no_limit and input.position() == @end
    invariant every contents: List<u8> {
      if io.holds(file.name, contents) and (old @text).is_prefix_of(contents) {
        @text.is_prefix_of(contents) and size == contents.size
      }
    }

    damage = Unusable.damaged(@line_count + 1)
    line_size = buffer_line(edit input) else {
      if has_second_record(input.buffered()) { fail damage }
      return
    }

    line = input.buffered()[..line_size]
    if @end + line_size + 1 == size and line.has(0) and not has_second_record(line) { return }
    record = @add(line) else fail damage
    visit(record)
    input.skip(line_size + 1)
  }
}

// Whether the file still begins with these lines. Its size can't tell, since it may have lost some
// and gained others.
fn Replay.is_start_of(self, file: io.File) -> Bool {
  if file.size() < @end { return false }
  var found: u32 = 0
  file.read_with(max_bytes: @end, piece => { found = crc.crc32(found, piece) }) catch e {
    if file.size() < @end { return false }  // It was cut meanwhile.
    fail e
  }

  found == @crc
}

// A crash tears only one line. So if a record starts past the first checksum, a newline was lost
// from a line that had been synced. Strings can't hold this text, since their quotes are escaped.
fn has_second_record(line: [u8]) -> Bool {
  line.size > checksum_size and line[checksum_size + 1..].contains(` {"at":`)
}

// The file holds a writer's lines, and perhaps a torn one. A reader that stops where `read_on` does
// has the writer's accounts.
pub proof fn restart_keeps_accounts(writer: Replay, reader: Replay, torn: [u8], job: Text) {
  spec contents = writer.text + torn

  require is_torn(torn), reader.text.is_prefix_of(contents), is_torn(contents[reader.end..])

  claim identical(writer.account(job), reader.account(job))

  // They've read the same lines, so their accounts took the same events.
  prove writer.text == reader.text

  // Those events decide the rest.
  account.events_decide_all(writer.account(job), reader.account(job))
}

// Returns the size of the next line, once it's buffered, or none if no newline is left. It's
// written with `fill` because proofs can't see what `read_until` reads.
fn buffer_line(edit input: io.Reader) -> Size? {
  claim input.name == old input.name and input.end == old input.end
  claim input.position() == (old input).position()
  claim if succeeds and result is some(size) { input.buffered().find('\n') == size }
  claim every contents: List<u8> {
    if succeeds
        and io.holds(input.name, contents)
        and input.end == system.no_limit
        and input.position() <= contents.size {
      rest = contents[input.position()..]
      input.buffered().is_prefix_of(rest) and (result is not none or not rest.has('\n'))
    }
  }

  var wanted = 1
  loop {
    buffered_size = input.fill(wanted)
    if input.buffered().find('\n') is some(size) { return size }
    if buffered_size < wanted { return none }
    wanted = 2 * buffered_size
  }
}

// A runner creates the journal even if it has no jobs, so this is likely to be the wrong folder.
fn no_journal(folder: Path) -> error.Error {
  error.other("there's no journal in {folder.display()}")
}

pub data Snapshot {
  accounts: Map<Text, Account>,
  failed_at: Map<Text, Moment>,
  is_runner_alive: Bool,
}

pub fn read(folder: Path) -> Snapshot {
  loop {
    if try_read(folder, (_, _) => {}) is some(snapshot) { return snapshot }
  }
}

// Passes each event to `visit` with its job's name, and changes nothing. If no runner is alive, a
// run that has no result is ended as unknown, just as the next runner will record it.
//
// Writers carry on meanwhile. It returns none if what it has read no longer stands, as when a torn
// end has been written over. The caller then has to forget those events, and try again.
pub fn try_read(folder: Path, visit: fn(Str, Event)) -> Snapshot? {
  // The only lock that it tries is one that it can't get while a runner is going.
  claim never uses io.File.lock except [runner_lock.keep_runners_out]
  claim never uses files except [files.read, runner_lock.keep_runners_out]

  // A writer saves the checkpoint after the journal, so it's read before.
  var replay = Replay { awaited: checkpoint.read(io.Folder.open_to_read(folder)) }
  path: Path = "{folder}/journal"
  file = io.open(path) catch io.Error { reason: :missing, .. } {
    if replay.awaited is not none { fail Unusable.shortened }
    fail no_journal(folder)
  }

  // The lines only go with the look at the runner if the file stood still for both. Each round
  // reads just what's new, so it soon fits between two of a runner's writes.
  opened = file.stat()
  var seen = opened, is_runner_alive = false
  loop {
    is_runner_alive = runner_lock.keep_runners_out(folder) is none
    replay.read_on(file, record => visit(record.job, record.event)) catch e {
      if file.stat() != seen { return none }
      fail e
    }

    latest = try io.stat(path)
    if not latest.is_same_file(opened) { return none }
    if latest == seen { break }
    seen = latest
  }

  // A writer whose sync fails takes its line back.
  if seen != opened and not replay.is_start_of(file) { return none }
  if replay.awaited is not none { fail Unusable.shortened }

  var snapshot = Snapshot {
    accounts: take replay.accounts,
    failed_at: take replay.failed_at,
    is_runner_alive,
  }

  if is_runner_alive { return snapshot }

  for name, edit job in snapshot.accounts {
    crash: Event = :ended(Ending.of_crash(job.through))
    if job.apply(crash) { visit(name, crash) }
  }

  snapshot
}

// The journal, open for adding. Other processes may add to it too, between this one's turns. It
// writes through the open folder and never by its path, so nothing lands in one that replaces it.
pub type Journal {
  pub readonly folder: io.Folder,
  pub readonly place: Place,
  replay: Replay,
  bookmark: io.Bookmark?,
}

// Opens a journal that a runner has created.
pub fn Journal.open(path: Path) -> Journal {
  folder = io.Folder.open_to_edit(path)
  if checkpoint.read(folder) is none and not folder.exists("journal") { fail no_journal(path) }
  Journal.open_in(Place.of(path, folder), folder)
}

// Creates the journal if the folder is new.
pub fn Journal.open_in(take place: Place, take folder: io.Folder) -> Journal {
  var journal = Journal { folder, place, replay: Replay {}, bookmark: none }
  journal.refresh()
  journal
}

// Takes in what other processes have added.
pub fn Journal.refresh(edit self) {
  turn = @take_turn()
  @bookmark = turn.into_bookmark()
}

pub fn Journal.accounts(self) -> read Map<Text, Account> { @replay.accounts }

pub fn Journal.account(self, job: Str) -> read Account { @replay.account(job) }

pub fn Journal.failed_at(self, job: Str) -> Moment? { @replay.failed_at.get(job) }

// Returns true once the event is on the disk, or false if the job's account refuses it. After a
// failure, the accounts may be ahead of the disk, so this Journal mustn't be used again.
pub fn Journal.append(edit self, job: Str, event: Event) -> Bool {
  // An event counts as saved only if its account took it, and it was then written and synced.
  claim if succeeds and result {
    (last Account.apply(_, applied) returned true and is_saved_form(applied, event))
      and io.Appender.add returned _
  }

  // All that's written is one line, which reads back as this job's event.
  claim io.Appender.add.calls.size <= 1
  claim before io.Appender.add(_, written) {
    written.last() == '\n'
      and decode(written[..written.size - 1]) is some(read_back)
      and read_back.job == job
      and is_saved_form(read_back.event, event)
  }

  // It's written in this journal's own folder, which was still at its path once the turn had come.
  claim before io.Folder.open_appender(folder, _, _) { identical(folder, old @folder) }
  claim before io.Appender.add(_, _) {
    after io.Folder.open_appender(_, _, _) returned _ { Place.is_unmoved returned true }
  }

  // The accounts take a line exactly when the file does.
  claim before io.Appender.add(_, written) {
    last Replay.add(_, line) returned some(_) and written == line + ['\n']
  }

  claim if succeeds and not result {
    io.Appender.add never called and last Replay.add returned none
  }

  claim after io.Appender.add(_, _) returned _ { io.Appender.sync called }
  claim if succeeds { io.Appender.sync never failed }

  // An intent counts as saved only once the checkpoint covers it, and all that came before it.
  claim if succeeds and result and event is :started(_) {
    last checkpoint.save(_, reached) returned _
      and reached.size == @replay.end
      and reached.crc == @replay.crc
  }

  // The checkpoint never gets ahead of the disk, where a power cut would then look like damage.
  claim before checkpoint.save(_, _) {
    io.Appender.sync returned _
      and after io.Appender.add(_, _) returned _ { io.Appender.sync returned _ }
  }

  at = Clock.now()  // The clock may be changed during the wait for a turn.
  var turn = @take_turn()
  line = encode(Record { at, job, event })
  is_accepted = @replay.add(line) is not none
  if is_accepted {
    turn.add(line + "\n")
    turn.sync()
    if event is :started(_) { @save_checkpoint() }
  }

  @bookmark = turn.into_bookmark()
  is_accepted
}

spec fn has_reached_checkpoint() -> Bool {
  any Replay.read_on(replay, _, _) returned _ { replay.awaited is none }
}

// Locks the file, and catches up with whatever has happened to it.
fn Journal.take_turn(edit self) -> io.Appender {
  // Unless the file is unchanged, it's read, cut where its whole lines end, and synced.
  claim if succeeds and result.change is not :same {
    Replay.read_on returned _ and result.size == @replay.end and io.Appender.sync returned _
  }

  // It's read from the start unless it has only grown.
  claim before Replay.read_on(replay, _, _) {
    every io.Folder.open_appender returned opened { opened.change is :grown(_) or replay.end == 0 }
  }

  // Nothing is cut off, or put in the checkpoint, while the journal lacks part of the saved one.
  claim before io.Appender.cut_to(_, _) { has_reached_checkpoint() }
  claim before checkpoint.save(_, _) { has_reached_checkpoint() and io.Appender.sync returned _ }

  // Opening a journal that has been deleted would create an empty one.
  had_records = @replay.end > 0 or checkpoint.read(@folder) is not none
  if had_records and not @folder.exists("journal") { fail Unusable.shortened }

  var turn = @folder.open_appender("journal", @bookmark.take())
  @place.check_unmoved()
  saved = checkpoint.read(@folder)  // Another writer may have moved it on during the wait.
  if turn.change is :same and saved == @replay.last_intent { return turn }

  has_lost_records = turn.change is not :grown(_) and not @replay.is_start_of(turn.file)
  if turn.change is not :grown(_) { @replay = Replay {} }
  @replay.look_out_for(saved)
  @replay.read_on(turn.file, _ => {})
  if has_lost_records or @replay.awaited is not none { fail Unusable.shortened }

  // A writer that was killed may have left its last line torn, or whole but not yet synced, or not
  // yet in the checkpoint. An older version left no checkpoint at all.
  turn.cut_to(@replay.end)
  turn.sync()
  if saved != @replay.last_intent { @save_checkpoint() }
  turn
}

// Call this only during a turn, and once the journal is synced.
fn Journal.save_checkpoint(self) {
  checkpoint.save(@folder, @replay.last_intent else panic("the journal has an intent"))
}
