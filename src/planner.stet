// Decides what to do next about one job: skip, combine, run, retry or give up. It's given the time,
// and only proposes events, which the job's account still has to accept.
import ./account { Account, Ending, Event, Retry, Run, Skip }
import ./calendar { Calendar, Era, Span, Timeline, instant }
import ./jobs { Policy }

// Returns the event that puts `declared` in force, or none if it already is. The old calendar keeps
// the due times that have passed, so an edit neither invents missed runs nor loses any. `wanted` is
// the past time that the job asks for if it's being added.
pub fn calendar_change(
  job: Account,
  declared: Calendar?,
  now: Moment,
  wanted: Moment? = none,
) -> Event? {
  require if wanted is some(due) { due <= now }

  claim (result is none) == calendar.is_same(job.eras.last()?.calendar, declared)
  claim if result is some(event) {
    job.accepts(event)
      and event is :scheduled(era)
      and identical(era.calendar, declared)
      and (era.from == now or (era.from > now and era.from == job.reached()))
  }

  // A job gets the past time that it wants exactly if it's being added, and hasn't got that far.
  claim if result is some(:scheduled(era)) {
    is_added = job.eras.last()?.calendar is none
    era.past_time
      == if is_added and wanted is some(due) and due > job.through { wanted } else { none }
  }

  if calendar.is_same(job.eras.last()?.calendar, declared) { return none }
  past_time = if wanted is some(due) and job.may_bring_in(due) { wanted } else { none }
  :scheduled(Era { from: max(now, job.reached()), calendar: declared, past_time })
}

// A time server may set the clock back this far as a matter of course.
const clock_nudge = 1m

// Says why a job is quiet, if the clock has gone back by more than a nudge.
pub fn clock_warning(job: Account, now: Moment) -> Text? {
  if not job.is_in_force() { return none }
  if job.reached() - now > clock_nudge {
    return "the clock has gone back, so nothing is due until after {calendar.show(job.reached())}"
  }

  :retrying(next_attempt) = job.phase else return none
  if (try job.clock_at_last_failure) - now <= clock_nudge { return none }
  "the clock has gone back, so the next attempt isn't until {calendar.show(next_attempt)}"
}

// Returns the next step, or none if there's nothing to do yet. Only the due times up to `until`
// are looked at, and their lateness is measured at `now`. A job that's been removed has no policy.
pub fn next_event(
  job: Account,
  timeline: Timeline,
  policy: Policy?,
  until: Moment,
  now: Moment,
) -> Event? {
  require until <= now

  // The account accepts every step, and there's one whenever an idle job has a due time waiting.
  claim if result is some(event) {
    job.accepts(event) and event is :skipped(_) | :started(_) | :gave_up(_)
  }

  claim if result is none {
    job.is_running() or job.is_retrying() or not timeline.is_due_by(job.through, until)
  }

  // A step begins with the first due time that hasn't been dealt with, unless it's a retry.
  claim if result is some(:skipped(skip)) { timeline.next(job.through) == skip.span.first }
  claim if result is some(:started(run)) and run.due != job.through {
    timeline.next(job.through) == run.earliest_covered()
  }

  // No due time falls between a run and the times that it combines.
  claim if result is some(:started(run)) and run.combined is some(span) {
    timeline.next(span.last) == run.due
  }

  // What's skipped or combined is counted exactly, and has come by `until`.
  claim if result is some(:skipped(skip)) {
    timeline.counts(job.through, skip.span.last, skip.span.count) and skip.span.last <= until
  }

  claim if result is some(:started(run)) and run.combined is some(span) {
    timeline.counts(job.through, span.last, span.count)
  }

  // Nothing runs early or too late, and nothing is skipped while it could still be useful.
  claim if result is some(:started(run)) {
    policy is some(rules)
      and run.due <= now
      and now - run.due <= rules.max_late
      and run.repeat == rules.repeat
  }

  claim if result is some(:skipped(skip)) and policy is some(rules) {
    now - skip.span.last > rules.max_late
  }

  // `all` combines nothing, and `latest` runs only the latest due time.
  claim if result is some(:started(run)) and policy is some(rules) {
    if rules.missed == :all { run.combined is none } else { not timeline.is_due_by(run.due, until) }
  }

  // A safe run that a crash left unknown is retried while it's useful, unless a newer one will do.
  claim if job.phase == :may_retry and policy is some(rules) and rules.repeat == :safe {
    is_useful = job.through <= until and now - job.through <= rules.max_late
    is_wanted = rules.missed == :all or not timeline.is_due_by(job.through, until)
    (result is some(:started(run)) and run.due == job.through) == (is_useful and is_wanted)
  }

  // A failed attempt is never retried early, or more often than the job now allows.
  claim if job.phase is :retrying(next_attempt) and result is some(:started(run)) {
    run.due == job.through
      and next_attempt <= until
      and policy is some(rules)
      and job.failures <= rules.retries
  }

  // It's given up exactly when it must be. Otherwise it starts once its time has come.
  claim if job.phase is :retrying(next_attempt) {
    if must_give_up(job.through, job.failures, next_attempt, timeline, policy, now) {
      result is some(:gave_up(_))
    } else {
      if next_attempt <= until { result is some(:started(_)) } else { result is none }
    }
  }

  if job.is_running() { return none }
  if job.phase is :retrying(next_attempt) {
    if not is_worth_retrying(job.through, job.failures, next_attempt, timeline, policy, now) {
      return :gave_up(job.through)
    }

    return if next_attempt <= until {
      :started(Run { due: job.through, repeat: :safe })
    } else {
      none
    }
  }

  rules = policy
    else return :skipped(Skip { span: try timeline.span(job.through, until), reason: :removed })
  if should_retry_unknown(job, timeline, rules, until, now) {
    return :started(Run { due: job.through, repeat: :safe })
  }

  last_too_late = now - rules.max_late - instant
  if timeline.span(job.through, min(until, last_too_late)) is some(span) {
    return :skipped(Skip { span, reason: :too_late })
  }

  first = try timeline.next(job.through)
  if first > until { return none }

  var due = first, combined: Span? = none
  while rules.missed == :latest and timeline.next(due) is some(newer) and newer <= until {
    invariant now - due <= rules.max_late

    proof calendar.count_next(timeline, job.through, due, (combined?.count else 0) + 1, newer)

    combined = Span { first, last: due, count: (combined?.count else 0) + 1 }
    due = newer
  }

  :started(Run { due, repeat: rules.repeat, combined })
}

spec fn must_give_up(
  due: Moment,
  failures: Int,
  next_attempt: Moment,
  timeline: Timeline,
  policy: Policy?,
  now: Moment,
) -> Bool {
  rules = policy else return true
  rules.repeat == :unsafe
    or failures > rules.retries
    or now - due > rules.max_late
    or (next_attempt - due > rules.max_late and rules.max_late != forever)
    or (rules.missed == :latest and timeline.is_due_by(due, now))
}

// Returns when a job that isn't running will next have a step, if that depends only on the clock.
pub fn next_alarm(job: Account, timeline: Timeline, policy: Policy?) -> Moment? {
  next_due = timeline.next(job.through)
  :retrying(next_attempt) = job.phase else return next_due
  if policy?.missed == :latest and next_due is some(newer) {
    min(newer, next_attempt)
  } else {
    next_attempt
  }
}

// Returns the event that records how an attempt ended, which may leave its due time retrying.
pub fn after_attempt(
  job: Account,
  timeline: Timeline,
  policy: Policy?,
  ending: Ending,
  now: Moment,
) -> Event {
  claim if result is not :retrying(_) { result is :ended(same) and same == ending }

  // Only a safe run's failure is retried, and never before its whole delay has passed.
  claim if result is :retrying(retry) {
    ending.outcome == :failed
      and job.phase == :running(:safe)
      and retry.due == ending.due
      and retry.detail == ending.detail
      and policy is some(rules)
      and retry.next_attempt == max(now + rules.retry_delay, ending.due)
  }

  claim if ending.outcome == :failed and job.phase == :running(:safe) and policy is some(rules) {
    next_attempt = max(now + rules.retry_delay, ending.due)
    (result is :ended(_))
      == must_give_up(ending.due, job.failures + 1, next_attempt, timeline, policy, now)
  }

  if ending.outcome == :failed and job.phase == :running(:safe) and policy is some(rules) {
    // The clock may have been set back during the attempt, and nothing runs before it's due.
    next_attempt = max(now + rules.retry_delay, ending.due)
    if is_worth_retrying(ending.due, job.failures + 1, next_attempt, timeline, policy, now) {
      return :retrying(Retry { due: ending.due, detail: ending.detail, next_attempt })
    }
  }

  :ended(ending)
}

// Whether a due time whose last attempt failed should have another.
fn is_worth_retrying(
  due: Moment,
  failures: Int,
  next_attempt: Moment,
  timeline: Timeline,
  policy: Policy?,
  now: Moment,
) -> Bool {
  rules = policy else return false

  // `forever` is only about 31 years, and a delay may be longer.
  is_fixed_too_late = rules.max_late != forever and next_attempt - due > rules.max_late
  rules.repeat == :safe
    and failures <= rules.retries
    and now - due <= rules.max_late
    and not is_fixed_too_late
    and not is_superseded(due, timeline, rules, now)
}

// A job that only wants its latest due time has no use for a retry once a newer one has come.
fn is_superseded(due: Moment, timeline: Timeline, policy: Policy, until: Moment) -> Bool {
  policy.missed == :latest and timeline.next(due) is some(newer) and newer <= until
}

fn should_retry_unknown(
  job: Account,
  timeline: Timeline,
  policy: Policy,
  until: Moment,
  now: Moment,
) -> Bool {
  job.phase == :may_retry
    and policy.repeat == :safe
    and job.through <= until
    and now - job.through <= policy.max_late
    and not is_superseded(job.through, timeline, policy, until)
}
