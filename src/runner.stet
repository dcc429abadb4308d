// Carries out the planner's decisions. Each is saved in the journal before anything is done about
// it, and different jobs run side by side. runner/stopping.stet says why and how it stops.
part runner/stopping

import children { Children }
import clock
import error
import exec
import io
import net
import sockets
import system
import tasks
import unix
import ./account { Account, Ending, Event, Outcome }
import ./calendar { Timeline, show }
import ./jobs { Job }
import ./journal { Journal }
import ./launcher
import ./place { Place, usual_link_wait }
import ./planner
import ./runner_lock
import ./terminals { Terminals }

// A sleep doesn't notice a suspend or a change of the clock, so every job is looked at this often.
const clock_check_interval = 5s

// Without this, a safe job that the system keeps failing to start would fill the journal.
const pause_after_unknown = 10s

type Runner {
  lock: net.Conn,  // a copy of the lock on the state folder
  journal: Journal,
  terminals: Terminals,
  declared: Map<Text, Job> = Map(),
  // This covers removed jobs too, since their last due times have to be accounted for.
  timelines: Map<Text, Timeline> = Map(),
  commands: Children<Text>,
  command_count: Int = 0,
  own_files: Size,  // how many files are open when no command is running
  // The job that was first to find no room for its command, as an index into `timelines`.
  first_in_line: Size? = none,
  paused_until: Map<Text, MonotonicTime> = Map(),
  clock_warnings: Map<Text, Text> = Map(),  // those that have been logged, and still apply
}
  claim jobs.is_by_name(@declared)

// With `:once`, the runner deals with the due times that have already come, and then exits.
pub type Mode = once | keep_running

// Returns only when `once` has caught up. Any other end is a failure, even a signal.
pub fn run(path: Path, jobs_file: Path, mode: Mode) {
  terminals = Terminals.find()
  terminals.check_open()
  declared = jobs.read(jobs_file)

  // This returns at once. Without it, a SIGHUP that nohup left ignored never reaches the queue.
  _ = Reload.wait(-1)
  sockets.receive_signals([:term, :int, :hup], signals => {
    io.make_private_folders(path)
    folder = io.Folder.open_to_edit(path)
    place = Place.of(path, folder)
    {
      (lock, journal) = take_over(place, folder)
      var runner = Runner.new(lock, journal, terminals)
      runner.adopt(declared)
      runner.serve_until_stopped(jobs_file, mode, signals)
    } catch e {
      // The runner has stopped by now, so this only chooses what to report.
      if e is journal.Unusable(_) | io.Error(_) { place.check_not_being_removed() }
      fail e
    }
  })
}

fn Runner.serve(edit self, jobs_file: Path, mode: Mode, signals: sockets.SignalQueue) {
  // If `once` took on later due times, a job that overruns its period would never let it exit.
  began = Clock.now()
  loop {
    @warn_of_clock()
    var signal = @start_due_jobs(if mode == :once { began } else { Clock.now() }, signals)
    if signal is none {
      if mode == :once and @commands.is_empty() { return }
      signal = @wait(if mode == :once { none } else { @next_alarm() }, signals)
    }

    should_reload = @check_for_stop(signal, signals)
    @record_exits(is_stopping: false)
    if should_reload { @reload(jobs_file) }
  }
}

// Waits for an exit, the alarm, a signal or a reason to stop, and returns the signal if one came.
fn Runner.wait(edit self, alarm: Moment?, signals: sockets.SignalQueue) -> unix.SignalKind? {
  (_, _, _, signal) = tasks.race(
    () => @commands.wait(),
    () => sleep_until(alarm),
    () => watch_surroundings(@journal.place, @terminals),
    () => signals.next(clock_check_interval),
  )
  signal
}

// Warns once for each time that a job finds the clock set back, unless the warning changes.
fn Runner.warn_of_clock(edit self) {
  now = Clock.now()
  for name, job in @journal.accounts() {
    match planner.clock_warning(job, now) {
      some(warning) => if @clock_warnings.get(name) != warning {
        log(name, warning)
        @clock_warnings[name] = warning
      }
      none => _ = @clock_warnings.swap_remove(name)
    }
  }
}

fn Runner.is_paused(self, name: Str) -> Bool {
  @paused_until.get(name) is some(time) and Clock.monotonic() < time
}

// A job that can't start yet is left out, since its due time may have passed.
fn Runner.next_alarm(self) -> Moment? {
  if @first_in_line is not none { return none }
  @timelines
    .filter_map((name, timeline) => {
      job = @journal.account(name)
      if job.is_running() or @is_paused(name) { return none }
      planner.next_alarm(job, timeline, @declared.get(name)?.policy)
    })
    .min()
}

fn sleep_until(alarm: Moment?) {
  match alarm {
    some(due) => _ = clock.sleep_until(due, clock_check_interval)
    none => _ = tasks.sleep(forever)
  }
}

fn Runner.reload(edit self, jobs_file: Path) {
  declared = jobs.read(jobs_file) catch e {
    Log.line("keeping the old jobs: {e}")
    return
  }

  @adopt(declared)
  Log.line("reloaded the jobs file")
}

fn Runner.new(lock: io.Lock, take journal: Journal, take terminals: Terminals) -> Runner {
  shared_lock = match Exec.from_file(lock.file, 0) {
    :ok(conn) => conn
    :failed(cause) => fail journal.folder.error("", cause)
  }

  Runner {
    lock: shared_lock,
    journal,
    terminals,
    commands: Children<Text>.new(0),
    own_files: launcher.count_open_files(),
  }
}

// Once a runner has its lock, the other commands take any run without a result to be going. So
// crashes are recorded before that, and again after, in case another runner came and went.
fn take_over(place: Place, take folder: io.Folder) -> (io.Lock, Journal) {
  // The journal is in the very folder that's locked.
  claim if succeeds {
    last runner_lock.hold(locked) returned _ and identical(locked, result.1.folder)
  }

  no_runner = runner_lock.wait_for_no_runner(folder)
  var journal = Journal.open_in(place, folder)
  record_unfinished_runs(edit journal, Ending.of_crash)
  _ = take no_runner

  lock = runner_lock.hold(journal.folder)
  journal.refresh()
  record_unfinished_runs(edit journal, Ending.of_crash)
  (lock, journal)
}

// Other runners have to be locked out, so that an intent with no result has no command behind it.
fn record_unfinished_runs(edit journal: Journal, ending_of: fn(Moment) -> Ending) {
  for name in journal.accounts().keys() {
    job = journal.account(name)
    event: Event = :ended(ending_of(job.through))

    // It's refused if someone else has just recorded it.
    if job.is_running() and journal.append(name, event) { log(name, describe(event)) }
  }
}

// Puts a jobs file in force.
fn Runner.adopt(edit self, take declared: Map<Text, Job>) {
  proved require jobs.is_by_name(declared)

  var names = Set.of(declared.keys())
  names.extend(@journal.accounts().keys())
  for name in names {
    (job, now) = (declared.get(name), Clock.now())
    change =
      planner.calendar_change(@journal.account(name), job?.calendar, now, job?.past_time(now))
    if change is some(event) { @record(name, event) }
    @timelines[name] = Timeline.load(@journal.account(name).eras)
  }

  @declared = declared
}

// Breaks off if a signal has come, and returns it. If it runs out of room, the next call goes on
// from the same job, so that jobs which are always due can't keep the others waiting.
fn Runner.start_due_jobs(
  edit self,
  until: Moment,
  signals: sockets.SignalQueue,
) -> unix.SignalKind? {
  claim if succeeds {
    (result is some(:term | :int)) == (sockets.SignalQueue.next returned some(:term | :int))
  }

  capacity = launcher.capacity(@own_files)
  if capacity == 0 and @command_count == 0 {
    fail error.other("the limit on open files leaves no room for a run, so raise it (ulimit -Hn)")
  }

  @give_up_retries(until)
  names = @timelines.keys()
  first = @first_in_line else 0
  for offset in 0..names.size {
    index = (first + offset) % names.size
    if @command_count >= capacity {
      @first_in_line = index
      return none
    }

    name = names[index]
    if @is_paused(name) { continue }

    // A job that a reload adds during `once` may have a past time that came after that began.
    horizon = max(until, @timeline(name).newest_past_time() else until)
    while @next_event(name, horizon) is some(event) {
      // A stop would leave a new run unknown, so look for one first. `append` looks at the folder.
      if signals.next(0s) is some(signal) { return signal }
      @terminals.check_open()

      // It's refused only if someone has just resolved the run that was to be retried.
      if not @journal.append(name, event) { continue }
      log(name, describe(event))
      if event is :started(run) { @launch(name, run.due) }
    }
  }

  @first_in_line = none
  none
}

// This doesn't wait for a job's turn, since a later reload could then revive its retry.
fn Runner.give_up_retries(edit self, until: Moment) {
  for name in @timelines.keys() {
    if not @journal.account(name).is_retrying() { continue }
    if @next_event(name, until) is some(:gave_up(due)) { @record(name, :gave_up(due)) }
  }
}

fn Runner.next_event(self, name: Str, until: Moment) -> Event? {
  // The planner is given this job's own account, timeline and policy, and a new clock reading.
  claim before planner.next_event(job, timeline, policy, horizon, now) {
    identical(job, @journal.account(name))
      and identical(@timelines.get(name), some(timeline))
      and policy == @declared.get(name)?.policy
      and last Clock.now returned reading
      and reading == now
      and horizon == min(until, now)
  }

  claim last planner.next_event returned planned and identical(planned, result)
  claim result is none | some(:skipped(_) | :started(_) | :gave_up(_))

  now = Clock.now()
  policy = @declared.get(name)?.policy
  planner.next_event(@journal.account(name), @timeline(name), policy, min(until, now), now)
}

fn Runner.launch(edit self, name: Str, due: Moment) {
  job = @declared.get(name) else panic("a removed job is never started")

  // Saving and logging the intent may have taken any time.
  check_surroundings(@journal.place, @terminals)
  if Clock.now() - due > job.policy.max_late {
    @record(name, too_late_to_start(@journal.account(name)))
    return
  }

  started = launcher.start(job, due, @journal.account(name).attempts, @lock)
  if not @commands.add(name, started, job.timeout, launcher.stop_options) {
    panic("an account refuses a start while its job is running")
  }

  @command_count += 1
}

// If there was an earlier attempt, its failure stands, or it's still in doubt.
fn too_late_to_start(job: Account) -> Event {
  if job.follows_failure { return :gave_up(job.through) }
  outcome: Outcome = if job.attempts > 1 { :unknown } else { :skipped }
  :ended(Ending { due: job.through, outcome, detail: "too late to start" })
}

fn Runner.record_exits(edit self, is_stopping: Bool) {
  while @commands.next() is some(news) {
    :exited(name, result) = news else panic("a job's streams aren't piped")
    @command_count -= 1
    ending = launcher.ending(@journal.account(name).through, result.status, is_stopping)
    @record(name, @after_attempt(name, ending))
    if @journal.account(name).phase == :may_retry {
      @paused_until[name] = Clock.monotonic() + pause_after_unknown
    }
  }
}

fn Runner.after_attempt(self, name: Str, ending: Ending) -> Event {
  // The planner is given this job's own account, timeline and policy, and a new clock reading.
  claim before planner.after_attempt(job, timeline, policy, seen, now) {
    identical(job, @journal.account(name))
      and identical(@timelines.get(name), some(timeline))
      and policy == @declared.get(name)?.policy
      and seen == ending
      and last Clock.now returned reading
      and reading == now
  }

  claim last planner.after_attempt returned planned and identical(planned, result)
  claim result is :retrying(_) or (result is :ended(same) and same == ending)

  policy = @declared.get(name)?.policy
  planner.after_attempt(@journal.account(name), @timeline(name), policy, ending, Clock.now())
}

fn Runner.timeline(self, name: Str) -> read Timeline {
  @timelines.get(name) else panic("every adopted job has a timeline")
}

// It logs first, so that a run's result can still be found if the disk fails.
fn Runner.record(edit self, name: Str, event: Event) {
  log(name, describe(event))
  if not @journal.append(name, event) { fail error.other("the journal was changed while in use") }
}

fn log(name: Str, message: Str) { Log.line("{system.unquoted_line("{name}: {message}")}") }

fn describe(event: Event) -> Text {
  match event {
    :scheduled(era) => match era.calendar {
      some(calendar) => "due at {calendar.cron} in {calendar.zone}"
      none => "removed"
    }
    :skipped(skip) => "skipped {skip.span.describe()} ({skip.reason.description})"
    :started(run) => match run.combined {
      some(span) => "started {show(run.due)}, combining {span.describe()}"
      none => "started {show(run.due)}"
    }
    :ended(ending) | :resolved(ending) => {
      detail = if ending.detail.is_empty() { "" } else { " ({ending.detail})" }
      "{ending.outcome.name} {show(ending.due)}{detail}"
    }
    :retrying(retry) =>
      "retrying {show(retry.due)} ({retry.detail}), next attempt at {show(retry.next_attempt)}"
    :gave_up(due) => "failed {show(due)} (gave up retrying)"
  }
}
