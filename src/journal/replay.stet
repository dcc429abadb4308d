// Adds the journal's lines up into each job's account, for a writer as for a reader.
part of journal

// What the lines so far add up to. `end` is where the last whole one ends.
type Replay {
  accounts: Map<Text, Account> = Map(),
  end: Size = 0,
  line_count: Int = 0,
  crc: u32 = 0,  // of all those lines
  last_intent: Checkpoint? = none,
  awaited: Checkpoint? = none,  // a saved checkpoint that the lines have yet to reach
  text: ProofOnly<List<u8>> = proof_only([]),
}
  claim is_whole(@text) and @end == @text.size

  // Each job's account has taken exactly the events that those lines have for it.
  claim every job: Text {
    identical(accepted_by(@accounts, job), events_in(@text, job))
  }

  // It has the clock's reading from the last of those lines that left the job retrying.
  claim every job: Text {
    @accounts.get(job)?.clock_at_last_failure == failure_clock_in(@text, job)
  }

spec fn accepted_by(accounts: Map<Text, Account>, job: Str) -> [Event] {
  if accounts.get(job) is some(found) { found.accepted } else { [] }
}

// Lists a job's events in some whole lines of a journal.
spec fn events_in(text: [u8], job: Str) -> [Event] {
  decreases text.size

  if text.is_empty() { return [] }
  start = (text[..text.size - 1].find_last('\n') else -1) + 1
  events_in(text[..start], job) + event_in(text[start..text.size - 1], job)
}

spec fn event_in(line: [u8], job: Str) -> [Event] {
  if line.size <= 1 << 48 and decode(line) is some(record) and record.job == job {
    [record.event]
  } else {
    []
  }
}

spec fn failure_clock_in(text: [u8], job: Str) -> Moment? {
  opaque

  decreases text.size

  if text.is_empty() { return none }
  start = (text[..text.size - 1].find_last('\n') else -1) + 1
  failure_clock_on(text[start..text.size - 1], job) else failure_clock_in(text[..start], job)
}

spec fn failure_clock_on(line: [u8], job: Str) -> Moment? {
  if line.size <= 1 << 48 and decode(line) is some(record) and record.job == job {
    if record.event is :retrying(_) { record.at } else { none }
  } else {
    none
  }
}

proof fn one_more_line(text: [u8], line: [u8], job: Str) {
  require is_whole(text), not line.has('\n')
  claim identical(events_in(text + line + ['\n'], job), events_in(text, job) + event_in(line, job))
  claim failure_clock_in(text + line + ['\n'], job)
    == (failure_clock_on(line, job) else failure_clock_in(text, job))
}

const no_account = Account.new()

// A job that has no records has an empty account.
fn Replay.account(self, job: Str) -> read Account { @accounts.get(job) else no_account }

// The checkpoint is compared with the very lines that are replayed, since the file could change
// between two readings.
fn Replay.look_out_for(edit self, saved: Checkpoint?) {
  @awaited = if saved == @last_intent { none } else { saved }
}

// This is the only way that an account changes, for a writer as for a reader. It returns none if
// the line isn't a record, or the job's account refuses it.
fn Replay.add(edit self, line: [u8]) -> Record? {
  claim @text == if result is none { old @text } else { old @text + line + ['\n'] }
  claim result is none or identical(result, decode(line))
  claim if result is some(record) {
    last Account.apply(_, applied) returned true and identical(applied, record.event)
  }

  record = try decode(line)
  if not @accounts.get_or_insert(record.job, Account.new()).apply(record.event, record.at) {
    return none
  }

  prove every job: Text {
    identical(events_in(@text + line + ['\n'], job), events_in(@text, job) + event_in(line, job))
      and failure_clock_in(@text + line + ['\n'], job)
        == (failure_clock_on(line, job) else failure_clock_in(@text, job))
  } by {
    one_more_line(@text, line, job)
  }

  @text = proof_only(@text + line + ['\n'])
  @end += line.size + 1
  @line_count += 1
  @crc = crc.crc32(crc.crc32(@crc, line), "\n")
  if record.event is :started(_) {
    @last_intent = Checkpoint { size: @end, crc: @crc }
    if @awaited == @last_intent { @awaited = none }
  }

  record
}

// Reads the lines that are new, and stops at a torn end. Any other bad line is an error, since it
// may have been the only sign that a job has run.
fn Replay.read_on(edit self, file: io.File, visit: fn(Record)) {
  claim never uses files except [files.read, visit]
  claim every contents: List<u8> {
    if succeeds and io.holds(file.name, contents) and (old @text).is_prefix_of(contents) {
      @text.is_prefix_of(contents) and is_torn(contents[@end..])
    }
  }

  size = file.size()
  var input = file.reader(at: @end)
  loop {
    invariant input.name == file.name and input.end == system.no_limit and input.position() == @end
    invariant every contents: List<u8> {
      if io.holds(file.name, contents) and (old @text).is_prefix_of(contents) {
        @text.is_prefix_of(contents) and size == contents.size
      }
    }

    damage = Unusable.damaged(@line_count + 1)
    line_size = buffer_line(edit input) else {
      if has_second_record(input.buffered()) { fail damage }
      return
    }

    line = input.buffered()[..line_size]
    if @end + line_size + 1 == size and line.has(0) and not has_second_record(line) { return }
    record = @add(line) else fail damage
    visit(record)
    input.skip(line_size + 1)
  }
}

// Returns the size of the next line, once it's buffered, or none if no newline is left. It's
// written with `fill` because proofs can't see what `read_until` reads.
fn buffer_line(edit input: io.Reader) -> Size? {
  claim input.name == old input.name and input.end == old input.end
  claim input.position() == (old input).position()
  claim if succeeds and result is some(size) { input.buffered().find('\n') == size }
  claim every contents: List<u8> {
    if succeeds
        and io.holds(input.name, contents)
        and input.end == system.no_limit
        and input.position() <= contents.size {
      rest = contents[input.position()..]
      input.buffered().is_prefix_of(rest) and (result is not none or not rest.has('\n'))
    }
  }

  var wanted = 1
  loop {
    buffered_size = input.fill(wanted)
    if input.buffered().find('\n') is some(size) { return size }
    if buffered_size < wanted { return none }
    wanted = 2 * buffered_size
  }
}

// Whether the file still begins with these lines. Its size can't tell, since it may have lost some
// and gained others.
fn Replay.is_start_of(self, file: io.File) -> Bool {
  if file.size() < @end { return false }
  var found: u32 = 0
  file.read_with(max_bytes: @end, piece => { found = crc.crc32(found, piece) }) catch e {
    if file.size() < @end { return false }  // It was cut meanwhile.
    fail e
  }

  found == @crc
}

// The file holds a writer's lines, and perhaps a torn one. A reader that stops where `read_on` does
// has the writer's accounts.
pub proof fn restart_keeps_accounts(writer: Replay, reader: Replay, torn: [u8], job: Text) {
  spec contents = writer.text + torn

  require is_torn(torn), reader.text.is_prefix_of(contents), is_torn(contents[reader.end..])

  claim identical(writer.account(job), reader.account(job))

  // They've read the same lines, so their accounts took the same events and clock readings.
  prove writer.text == reader.text

  // Those decide the rest.
  account.events_decide_all(writer.account(job), reader.account(job))
}
