// Carries out the planner's decisions. Each is saved in the journal before anything is done about
// it, and different jobs run side by side.
import children { Children }
import error
import exec
import io
import net
import system
import ./account { Account, Ending, Event }
import ./calendar { Timeline, show }
import ./jobs { Job }
import ./journal { Journal }
import ./launcher
import ./planner

type Runner {
  lock: net.Conn,  // a copy of the lock on the state folder
  journal: Journal,
  declared: Map<Text, Job> = Map(),
  // This covers removed jobs too, since their last due times have to be accounted for.
  timelines: Map<Text, Timeline> = Map(),
  commands: Children<Text>,
}

// Deals with every due time that has come, and returns when those runs have ended.
pub fn run_once(folder: Path, declared: Map<Text, Job>) {
  lock = journal.lock_for_runner(folder)
  var runner = Runner.new(folder, lock)
  runner.record_crashed_runs()
  runner.adopt(declared)

  // Later due times are left for next time, or a job that overruns would keep this going forever.
  until = Clock.now()
  loop {
    runner.start_due_jobs(until)
    if runner.commands.is_empty() { return }
    runner.commands.wait()
    runner.record_exits()
  }
}

fn Runner.new(folder: Path, lock: io.Lock) -> Runner {
  shared_lock = match Exec.from_file(lock.file, 0) {
    :ok(conn) => conn
    :failed(cause) => fail io.error(folder, cause)
  }

  Runner { lock: shared_lock, journal: Journal.open(folder), commands: Children<Text>.new(0) }
}

// This runner holds the lock, so an intent with no result belongs to one that died.
fn Runner.record_crashed_runs(edit self) {
  for name in @journal.accounts().keys() {
    job = @journal.account(name)
    if job.is_running() { @record(name, :ended(Ending.of_crash(job.through))) }
  }
}

// Puts a jobs file in force.
fn Runner.adopt(edit self, take declared: Map<Text, Job>) {
  var names = Set.of(declared.keys())
  names.extend(@journal.accounts().keys())
  for name in names {
    change =
      planner.calendar_change(@journal.account(name), declared.get(name)?.calendar, Clock.now())
    if change is some(event) { @record(name, event) }
    @timelines[name] = Timeline.load(@journal.account(name).eras)
  }

  @declared = declared
}

fn Runner.start_due_jobs(edit self, until: Moment) {
  for name in @timelines.keys() {
    while @next_event(name, until) is some(event) {
      // It's refused only if someone has just resolved the run that was to be retried.
      if not @journal.append(name, event) { continue }
      log(name, event)
      if event is :started(run) { @launch(name, run.due) }
    }
  }
}

fn Runner.next_event(self, name: Str, until: Moment) -> Event? {
  now = Clock.now()
  timeline = @timelines.get(name) else panic("every adopted job has a timeline")
  policy = @declared.get(name)?.policy
  planner.next_event(@journal.account(name), timeline, policy, min(until, now), now)
}

fn Runner.launch(edit self, name: Str, due: Moment) {
  job = @declared.get(name) else panic("a removed job is never started")
  started = launcher.start(job, due, @lock)
  if not @commands.add(name, started, job.timeout, launcher.stop_options) {
    panic("an account refuses a start while its job is running")
  }
}

fn Runner.record_exits(edit self) {
  while @commands.next() is some(news) {
    :exited(name, result) = news else panic("a job's streams aren't piped")
    @record(name, :ended(launcher.ending(@journal.account(name).through, result.status)))
  }
}

// It logs first, so that a run's result can still be found if the disk fails.
fn Runner.record(edit self, name: Str, event: Event) {
  log(name, event)
  if not @journal.append(name, event) { fail error.other("the journal was changed while in use") }
}

fn log(name: Str, event: Event) {
  Log.line("{system.unquoted_line("{name}: {describe(event)}")}")
}

fn describe(event: Event) -> Text {
  match event {
    :scheduled(era) => match era.calendar {
      some(calendar) => "due at {calendar.cron} in {calendar.zone}"
      none => "removed"
    }
    :skipped(skip) => "skipped {skip.span.describe()} ({skip.reason.description})"
    :started(run) => match run.combined {
      some(span) => "started {show(run.due)}, combining {span.describe()}"
      none => "started {show(run.due)}"
    }
    :ended(ending) | :resolved(ending) => {
      detail = if ending.detail.is_empty() { "" } else { " ({ending.detail})" }
      "{ending.outcome.name} {show(ending.due)}{detail}"
    }
  }
}
