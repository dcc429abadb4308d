// One job's account of its due times. It changes only by events, and refuses any that would count
// a due time twice or repeat a run that mustn't be repeated. Nothing here reads the clock.
import json { Json }
import ./calendar { Era, Span }
import ./jobs { Repeat }

pub table SkipReason | description: Str {
  too_late           | "too late"
  removed            | "the job was removed"
}

pub data Skip { span: Span, reason: SkipReason }

// The intent to run a job. `combined` holds the earlier due times that this run stands in for.
pub data Run { due: Moment, repeat: Repeat, combined: Span? = none }
  where if combined is some(span) { span.last < due }

// Returns the oldest due time that this run accounts for.
pub fn Run.earliest_covered(self) -> Moment { @combined?.first else @due }

// A run ends as `skipped` if it was too late to start once its intent had been saved.
pub type Outcome = completed | failed | unknown | skipped

pub data Ending { due: Moment, outcome: Outcome, detail: Text = "" }

pub fn Ending.of_crash(due: Moment) -> Ending {
  Ending { due, outcome: :unknown, detail: "the runner died" }
}

pub fn Ending.of_stop(due: Moment) -> Ending {
  Ending { due, outcome: :unknown, detail: "stopped with the runner" }
}

// A failed attempt that isn't meant to be the last. It's one event, so that no crash can come
// between the failure and the fixing of the next attempt.
pub data Retry { due: Moment, detail: Text, next_attempt: Moment } where due <= next_attempt

pub type Event =
  | scheduled(Era)
  | skipped(Skip)
  | started(Run)
  | ended(Ending)
  | resolved(Ending)  // A person has found out how an unknown run ended.
  | retrying(Retry)
  | gave_up(due: Moment)  // The next attempt is called off, so the due time has failed.

pub Event is Json

// Where the latest due time stands. `may_retry` means that its outcome is unknown, and that the job
// was safe to repeat when it started. `retrying` means that it's waiting after a failed attempt.
pub type Phase = settled | running(Repeat) | may_retry | retrying(next_attempt: Moment)

pub type Account {
  pub readonly eras: List<Era> = [],
  // Every due time up to this one has been dealt with.
  pub readonly through: Moment = Moment.epoch(),
  pub readonly phase: Phase = :settled,
  // How many times the due time `through` has been started.
  pub readonly attempts: Int = 0,
  // How many of those attempts have failed and left it retrying.
  pub readonly failures: Int = 0,
  // Whether it's retrying, or the attempt that's going was started while it was.
  pub readonly follows_failure: Bool = false,
  // The due times whose outcome is unknown, oldest first.
  pub readonly unknown: List<Moment> = [],
  // The newest due time that has completed, and the newest with a failure. Resolving counts too.
  pub readonly last_completed: Moment? = none,
  pub readonly last_failed: Moment? = none,
  // What the clock read when an attempt last left the job retrying. This isn't a due time.
  pub readonly clock_at_last_failure: Moment? = none,
  // Every event that the account has accepted, in order.
  pub readonly accepted: ProofOnly<List<Event>> = proof_only([]),
}
  // These are the rules that users rely on, for any two events however far apart.
  claim every later in 0..@accepted.size {
    every earlier in 0..later { may_follow(@accepted[earlier], @accepted[later]) }
  }

  // A run has ended before the next one starts, and only the latest can be without an ending.
  claim every later in 0..@accepted.size {
    if @accepted[later] is :started(_) { phase_after(@accepted[..later]) is not :running(_) }
  }

  // A time that's retrying holds up later ones, and only a time whose last attempt failed is given
  // up.
  claim every later in 0..@accepted.size {
    if covered(@accepted[later]) is some((first, _)) and ends_with_failure(@accepted[..later]) {
      first == through_after(@accepted[..later])
    }
  }

  claim every later in 0..@accepted.size {
    if @accepted[later] is :gave_up(due) {
      ends_with_failure(@accepted[..later]) and due == through_after(@accepted[..later])
    }
  }

  claim calendar.is_in_order(@eras)

  // The rest say what the fields remember of those events.
  claim identical(@eras, eras_in(@accepted))
  claim @through == through_after(@accepted)
  claim @phase == phase_after(@accepted)
  claim @attempts == starts_of(@accepted, @through)
  claim @failures == failures_of(@accepted, @through)
  claim @follows_failure == ends_with_failure(@accepted)
  claim if @follows_failure { @phase is :retrying(_) | :running(:safe) }
  claim if @phase is :retrying(next_attempt) { @follows_failure and @through <= next_attempt }
  claim @unknown == unknown_after(@accepted)
  claim @last_completed == newest_with(@accepted, :completed)
  claim @last_failed == newest_with(@accepted, :failed)
  claim every event in @accepted { is_remembered(event, @through, @phase, @unknown) }
  claim every due in @unknown {
    due < @through or (due == @through and @phase is :settled | :may_retry)
  }

// Returns the first and last due times that an event skips, combines or starts.
spec fn covered(event: Event) -> (Moment, Moment)? {
  match event {
    :skipped(skip) => (skip.span.first, skip.span.last)
    :started(run) => (if run.combined is some(span) { span.first } else { run.due }, run.due)
    :scheduled(_) | :ended(_) | :resolved(_) | :retrying(_) | :gave_up(_) => none
  }
}

// Returns the due time of a run that an event gives a known outcome.
spec fn finished(event: Event) -> Moment? {
  match event {
    :ended(ending) | :resolved(ending) if ending.outcome != :unknown => ending.due
    :gave_up(due) => due
    else => none
  }
}

spec fn is_safe_repeat(earlier: Event, later: Event) -> Bool {
  earlier is :started(first)
    and later is :started(again)
    and first.repeat == :safe
    and again == Run { due: first.due, repeat: :safe, combined: none }
}

spec fn may_follow(earlier: Event, later: Event) -> Bool {
  // No due time is covered twice, except by repeating a run that's safe to repeat.
  is_counted_once = if covered(earlier) is some((_, last)) and covered(later) is some((first, _)) {
    last < first or is_safe_repeat(earlier, later)
  } else {
    true
  }

  // A finished run is never due again, and never gets a second result.
  stays_finished = if finished(earlier) is some(done) {
    finished(later) != done
      and (covered(later) is not some((first, _)) or done < first)
      and (later is not :retrying(retry) or done < retry.due)
  } else {
    true
  }

  is_counted_once and stays_finished
}

spec fn is_remembered(event: Event, through: Moment, phase: Phase, unknown: [Moment]) -> Bool {
  may_be_repeated = phase is :may_retry | :running(:safe) | :retrying(_)
  match event {
    :scheduled(_) => true
    :skipped(skip) => skip.span.last < through or (skip.span.last == through and phase == :settled)
    :started(run) =>
      run.due < through or (run.due == through and (run.repeat == :safe or not may_be_repeated))
    :retrying(retry) => retry.due <= through
    :ended(_) | :resolved(_) | :gave_up(_) => finished(event) is not some(due)
      or (not unknown.has(due) and (due < through or (due == through and phase == :settled)))
  }
}

spec fn eras_in(events: [Event]) -> [Era] {
  latest = events.last() else return []
  eras_in(events[..events.size - 1]) + if latest is :scheduled(era) { [era] } else { [] }
}

spec fn through_after(events: [Event]) -> Moment {
  latest = events.last() else return Moment.epoch()
  if covered(latest) is some((_, last)) { last } else { through_after(events[..events.size - 1]) }
}

spec fn phase_after(events: [Event]) -> Phase {
  latest = events.last() else return :settled
  earlier = events[..events.size - 1]
  match latest {
    :started(run) => :running(run.repeat)
    :ended(ending) if ending.outcome == :unknown and phase_after(earlier) == :running(:safe) =>
      :may_retry
    :resolved(ending) if ending.due != through_after(earlier) => phase_after(earlier)
    :scheduled(_) => phase_after(earlier)
    :retrying(retry) => :retrying(retry.next_attempt)
    :skipped(_) | :ended(_) | :resolved(_) | :gave_up(_) => :settled
  }
}

spec fn starts_of(events: [Event], due: Moment) -> Int {
  events.count(event => event is :started(run) and run.due == due)
}

spec fn failures_of(events: [Event], due: Moment) -> Int {
  events.count(event => event is :retrying(retry) and retry.due == due)
}

// Whether the latest attempt to have ended left its due time retrying, and that wasn't given up.
spec fn ends_with_failure(events: [Event]) -> Bool {
  latest = events.last() else return false
  match latest {
    :retrying(_) => true
    :ended(_) | :gave_up(_) => false
    else => ends_with_failure(events[..events.size - 1])
  }
}

spec fn unknown_after(events: [Event]) -> [Moment] {
  latest = events.last() else return []
  listed = unknown_after(events[..events.size - 1])
  match latest {
    :ended(ending) if ending.outcome == :unknown => listed + [ending.due]
    :started(run) => listed.filter(due => due != run.due)
    :resolved(ending) => listed.filter(due => due != ending.due)
    :scheduled(_) | :skipped(_) | :ended(_) | :retrying(_) | :gave_up(_) => listed
  }
}

// Returns the due time of an attempt that an event says has ended in this way.
spec fn due_with(event: Event, outcome: Outcome) -> Moment? {
  match event {
    :ended(ending) | :resolved(ending) if ending.outcome == outcome => ending.due
    :retrying(retry) if outcome == :failed => retry.due
    else => none
  }
}

spec fn newest_with(events: [Event], outcome: Outcome) -> Moment? {
  claim if result is some(newest) {
    any event in events { due_with(event, outcome) == newest }
  }

  claim every event in events {
    if due_with(event, outcome) is some(due) { result is some(newest) and due <= newest }
  }

  latest = events.last() else return none
  earlier = newest_with(events[..events.size - 1], outcome)
  due = due_with(latest, outcome) else return earlier
  max(due, earlier else due)
}

spec fn has_recovered(events: [Event], failed: Moment) -> Bool {
  any event in events { due_with(event, :completed) is some(due) and due >= failed }
}

// So whoever replays the same events, with the same clock readings, gets the same account.
pub proof fn events_decide_all(a: Account, b: Account) {
  require identical(a.accepted, b.accepted), a.clock_at_last_failure == b.clock_at_last_failure
  claim identical(a, b)
}

pub fn Account.new() -> Account { Account {} }

// Whether the job was in the jobs file when a runner last looked.
pub fn Account.is_in_force(self) -> Bool { @eras.last()?.calendar is not none }

pub fn Account.is_running(self) -> Bool { @phase is :running(_) }
pub fn Account.is_retrying(self) -> Bool { @phase is :retrying(_) }

// Returns the latest time that the account knows to have passed.
pub fn Account.reached(self) -> Moment { max(@through, @eras.last()?.from else @through) }

// Returns the newest due time with a failure, unless it or a newer one has completed.
pub fn Account.failing(self) -> Moment? {
  claim if result is some(due) {
    (any event in @accepted { due_with(event, :failed) == due })
      and not has_recovered(@accepted, due)
  }

  claim every event in @accepted {
    if due_with(event, :failed) is some(due) and not has_recovered(@accepted, due) {
      result is some(newest) and due <= newest
    }
  }

  failed = try @last_failed
  if @last_completed is some(completed) and completed >= failed { none } else { failed }
}

pub fn Account.accepts(self, event: Event) -> Bool {
  match event {
    :scheduled(era) =>
      era.from >= @reached() and (era.past_time is not some(due) or @may_bring_in(due))
    :skipped(skip) => @may_move_on_to(skip.span.first)
    :started(run) => @may_move_on_to(run.earliest_covered()) or @is_fair_retry(run)
    :ended(ending) => @is_running() and ending.due == @through
    :resolved(ending) => @unknown.has(ending.due) and ending.outcome is :completed | :failed
    :retrying(retry) => @phase == :running(:safe) and retry.due == @through
    :gave_up(due) => @follows_failure and due == @through
  }
}

// Only a job that's being added gets a past time, and never at or behind one that's been dealt
// with.
pub fn Account.may_bring_in(self, past_time: Moment) -> Bool {
  not @is_in_force() and past_time > @through
}

fn Account.may_move_on_to(self, due: Moment) -> Bool {
  @phase is :settled | :may_retry and due > @through
}

fn Account.is_fair_retry(self, run: Run) -> Bool {
  @phase is :may_retry | :retrying(_) and run == Run { due: @through, repeat: :safe }
}

// Returns false, and changes nothing, if the account doesn't accept the event. `saved_at` is the
// clock's reading in the event's record, if it has one, and has no say in what's accepted.
pub fn Account.apply(edit self, event: Event, saved_at: Moment? = none) -> Bool {
  claim result == (old self).accepts(event)
  claim if result { @accepted == old @accepted + [event] } else { identical(self, old self) }
  claim if result and covered(event) is some((_, last)) {
    @through == last
  } else {
    @through == old @through
  }

  claim @clock_at_last_failure
    == if result and event is :retrying(_) { saved_at } else { old @clock_at_last_failure }

  // An ending is for the run that's going, and a new calendar can't reach back over what's decided.
  claim if event is :ended(ending) {
    result == ((old self).is_running() and ending.due == @through)
  }

  claim if result and event is :scheduled(era) {
    era.from >= @through and identical(@eras, old @eras + [era])
  } else {
    identical(@eras, old @eras)
  }

  // A job that's in force gets no past time, and no job gets one that it could no longer deal with.
  claim if result and event is :scheduled(era) and era.past_time is some(due) {
    (old @eras).last()?.calendar is none and @through < due
  }

  // An unknown run is listed, and stays listed until it's retried or resolved.
  claim if result and event is :ended(ending) and ending.outcome == :unknown {
    @unknown.has(ending.due)
  }

  claim every due in old @unknown {
    @unknown.has(due)
      or (event is :started(run) and run.due == due)
      or (event is :resolved(ending) and ending.due == due)
  }

  // Nothing else is ever listed.
  claim every due in @unknown {
    (old @unknown).has(due)
      or (event is :ended(ending) and ending.due == due and ending.outcome == :unknown)
  }

  if not @accepts(event) { return false }
  @accepted = proof_only(@accepted + [event])
  match event {
    :scheduled(era) => @eras.push(era)
    :skipped(skip) => {
      @through = skip.span.last
      @attempts = 0
      @failures = 0
      @phase = :settled
    }
    :started(run) => {
      if run.due == @through {
        @unknown.retain(due => due != run.due)
        @attempts += 1
      } else {
        @attempts = 1
        @failures = 0
      }

      @through = run.due
      @phase = :running(run.repeat)
    }
    :ended(ending) => {
      is_unknown = ending.outcome == :unknown
      if is_unknown { @unknown.push(ending.due) }
      @phase = if is_unknown and @phase == :running(:safe) { :may_retry } else { :settled }
      @follows_failure = false
    }
    :resolved(ending) => {
      @unknown.retain(due => due != ending.due)
      if ending.due == @through { @phase = :settled }
    }
    :retrying(retry) => {
      @phase = :retrying(retry.next_attempt)
      @failures += 1
      @follows_failure = true
      @clock_at_last_failure = saved_at
    }
    :gave_up(_) => {
      @phase = :settled
      @follows_failure = false
    }
  }

  // An older run may be resolved after a newer one has ended.
  match event {
    :ended(ending) | :resolved(ending) => {
      if ending.outcome == :completed { @last_completed = newer(@last_completed, ending.due) }
      if ending.outcome == :failed { @last_failed = newer(@last_failed, ending.due) }
    }
    :retrying(retry) => @last_failed = newer(@last_failed, retry.due)
    :scheduled(_) | :skipped(_) | :started(_) | :gave_up(_) => {}
  }

  true
}

fn newer(known: Moment?, due: Moment) -> Moment { max(known else due, due) }
