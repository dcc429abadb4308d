// A slow, plain model of one job, written from SPEC.md and NOTES.md. It takes one due time at a
// time, and shares no code with the runner. Times are whole hours, and the clock is always just
// after half past.

// A job is due at each hour that `period` divides. `expires` stands for a `max_late` of 100m, which
// leaves just this hour and the last one useful.
pub data Declaration { period: Period, is_latest: Bool, expires: Bool, is_safe: Bool }
pub type Period = Int where 1 <= it <= 2

// What a command does once it's started.
pub type Behavior = completes | exits_with_error | hangs

pub data ModelJob {
  declaration: Declaration? = none,
  // The hours at which the calendar changed, each with its new period.
  calendars: List<(Int, Period?)> = [],
  // What became of each due time, oldest first, in the words of `history`.
  outcomes: Map<Int, Text> = Map(),
  // The hour that each start was due.
  starts: List<Int> = [],
  was_started_safe: Bool = false,
}

fn ModelJob.latest(self) -> Int { @outcomes.keys().last() else 0 }

fn ModelJob.is_due(self, hour: Int) -> Bool {
  (_, some(period)) = @calendars.last_where(((from, _)) => from < hour) else return false
  hour % period == 0
}

pub fn ModelJob.adopt(edit self, declaration: Declaration?, now: Int) {
  if declaration?.period != @declaration?.period {
    from = max(max(now, @latest()), @calendars.last()?.0 else 0)
    @calendars.push((from, declaration?.period))
  }

  @declaration = declaration
}

// Does all that a live runner would do by now.
pub fn ModelJob.catch_up(edit self, now: Int, behavior: Behavior) {
  loop {
    latest = @latest()
    if @outcomes.get(latest) == "running" { return }

    var waiting = List<Int>()
    for hour in latest + 1..max(latest, now) + 1 {
      if @is_due(hour) { waiting.push(hour) }
    }

    declared = @declaration else {
      for hour in waiting { @outcomes[hour] = "skipped" }
      return
    }

    oldest_useful = if declared.expires { now - 1 } else { 0 }
    is_retried = @outcomes.get(latest) == "unknown"
      and @was_started_safe
      and declared.is_safe
      and oldest_useful <= latest <= now
      and (waiting.is_empty() or not declared.is_latest)
    hour = if is_retried { latest } else { waiting.first() else return }

    if hour < oldest_useful {
      @outcomes[hour] = "skipped"
    } else if declared.is_latest and waiting.size > 1 {
      @outcomes[hour] = "combined"
    } else {
      @starts.push(hour)
      @was_started_safe = declared.is_safe
      @outcomes[hour] = outcome_of(behavior)
    }
  }
}

table outcome_of(behavior: Behavior) -> Text {
  :completes        => "completed"
  :exits_with_error => "failed"
  :hangs            => "running"
}

pub fn ModelJob.lose_runner(edit self) {
  if @outcomes.get(@latest()) == "running" { @outcomes[@latest()] = "unknown" }
}

// Returns false unless that run's outcome was unknown.
pub fn ModelJob.resolve(edit self, hour: Int) -> Bool {
  if @outcomes.get(hour) != "unknown" { return false }
  @outcomes[hour] = "completed"
  true
}
