// A slow, plain model of one job, written from SPEC.md, README.md and NOTES.md. It takes one due
// time at a time, and shares no code with the runner. Times are whole hours, and the clock is
// always just after half past.

// A job is due at each hour that `period` divides. `expires` stands for a `max_late` of 100m, which
// leaves just this hour and the last one useful. A retry is fixed for the start of the hour that's
// `delay` hours after the failure's.
pub data Declaration {
  period: Period,
  is_latest: Bool,
  expires: Bool,
  is_safe: Bool,
  retries: Int = 0,
  delay: Int = 1,
  wants_previous: Bool = false,
}

pub type Period = Int where 1 <= it <= 2

// What a command does once it's started.
pub type Behavior = completes | exits_with_error | hangs

pub data ModelJob {
  declaration: Declaration? = none,
  // The hours at which the calendar changed, each with its new period.
  calendars: List<(Int, Period?)> = [],
  // The most recent hour at each time that the job was added with `first_due = previous`.
  past_hours: List<Int> = [],
  // What became of each due time, oldest first, in the words of `history`.
  outcomes: Map<Int, Text> = Map(),
  // The hour that each start was due.
  starts: List<Int> = [],
  was_started_safe: Bool = false,
  // The hour that each failed attempt was due, along with the runs that were resolved as failed.
  failures: List<Int> = [],
  next_attempt: Int = 0,
  clock_at_last_failure: Int = 0,
}

fn ModelJob.latest(self) -> Int { @outcomes.keys().last() else -1 }

fn ModelJob.is_due(self, hour: Int) -> Bool {
  if @past_hours.has(hour) { return true }
  (_, some(period)) = @calendars.last_where(((from, _)) => from < hour) else return false
  hour % period == 0
}

pub fn ModelJob.adopt(edit self, declaration: Declaration?, now: Int) {
  if @declaration is none and declaration is some(added) and added.wants_previous {
    @past_hours.push(now - now % added.period)
  }

  if declaration?.period != @declaration?.period {
    from = max(max(now, @latest()), @calendars.last()?.0 else 0)
    @calendars.push((from, declaration?.period))
  }

  @declaration = declaration
}

// Does all that a live runner would do by now.
pub fn ModelJob.catch_up(edit self, now: Int, behavior: Behavior) {
  loop {
    latest = @latest()
    if @outcomes.get(latest) == "running" { return }

    var waiting = List<Int>()
    for hour in latest + 1..max(latest, now) + 1 {
      if @is_due(hour) { waiting.push(hour) }
    }

    if @outcomes.get(latest) == "retrying" {
      if @gives_up(now, has_newer_time: not waiting.is_empty()) {
        @outcomes[latest] = "failed"
      } else if now < @next_attempt {
        return
      } else {
        @start(latest, now, behavior)
      }

      continue
    }

    declared = @declaration else {
      for hour in waiting { @outcomes[hour] = "skipped" }
      return
    }

    oldest_useful = if declared.expires { now - 1 } else { 0 }
    is_retried = @outcomes.get(latest) == "unknown"
      and @was_started_safe
      and declared.is_safe
      and oldest_useful <= latest <= now
      and (waiting.is_empty() or not declared.is_latest)
    hour = if is_retried { latest } else { waiting.first() else return }

    if hour < oldest_useful {
      @outcomes[hour] = "skipped"
    } else if declared.is_latest and waiting.size > 1 {
      @outcomes[hour] = "combined"
    } else {
      @start(hour, now, behavior)
    }
  }
}

fn ModelJob.start(edit self, hour: Int, now: Int, behavior: Behavior) {
  declared = @declaration else panic("a removed job isn't started")
  @starts.push(hour)
  @was_started_safe = declared.is_safe
  @outcomes[hour] = outcome_of(behavior)
  if behavior == :exits_with_error {
    @failures.push(hour)
    @next_attempt = now + declared.delay
    @clock_at_last_failure = now
    if declared.is_safe { @outcomes[hour] = "retrying" }
  }
}

fn ModelJob.gives_up(self, now: Int, has_newer_time: Bool) -> Bool {
  declared = @declaration else return true
  @failures.count(hour => hour == @latest()) > declared.retries
    or (declared.expires and max(now, @next_attempt) > @latest() + 1)
    or (declared.is_latest and has_newer_time)
    or not declared.is_safe
}

pub fn ModelJob.completed(self) -> List<Int> {
  @outcomes.keys().filter(hour => @outcomes.get(hour) == "completed")
}

pub fn ModelJob.failing(self) -> Int? {
  if @declaration is none { return none }
  @failures.filter(failed => @completed().all(hour => hour < failed)).max()
}

// Returns the words that say what a clock that has gone back is holding up, and the hour they name.
pub fn ModelJob.clock_warning(self, now: Int) -> (Text, Int)? {
  if @declaration is none { return none }
  reached = max(@latest(), @calendars.last()?.0 else 0)
  if now < reached { return ("nothing is due until after", reached) }
  if @outcomes.get(@latest()) == "retrying" and now < @clock_at_last_failure {
    return ("the next attempt isn't until", @next_attempt)
  }

  none
}

table outcome_of(behavior: Behavior) -> Text {
  :completes        => "completed"
  :exits_with_error => "failed"
  :hangs            => "running"
}

pub fn ModelJob.lose_runner(edit self) {
  if @outcomes.get(@latest()) == "running" { @outcomes[@latest()] = "unknown" }
}

// Returns false unless that run's outcome was unknown.
pub fn ModelJob.resolve(edit self, hour: Int, verdict: Str) -> Bool {
  if @outcomes.get(hour) != "unknown" { return false }
  @outcomes[hour] = verdict
  if verdict == "failed" { @failures.push(hour) }
  true
}
