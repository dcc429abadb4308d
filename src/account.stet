// One job's account of its due times. It changes only by events, and refuses any that would count
// a due time twice or repeat a run that mustn't be repeated. Nothing here reads the clock.
import json { Json }
import ./calendar { Era, Span }
import ./jobs { Repeat }

pub table SkipReason | description: Str {
  too_late           | "too late"
  removed            | "the job was removed"
}

pub data Skip { span: Span, reason: SkipReason }

// The intent to run a job. `combined` holds the earlier due times that this run stands in for.
pub data Run { due: Moment, repeat: Repeat, combined: Span? = none }
  where if combined is some(span) { span.last < due }

pub fn Run.first_due(self) -> Moment { @combined?.first else @due }

pub type Outcome = completed | failed | unknown
pub data Ending { due: Moment, outcome: Outcome, detail: Text = "" }

pub fn Ending.of_crash(due: Moment) -> Ending {
  Ending { due, outcome: :unknown, detail: "the runner died" }
}

pub type Event =
  | scheduled(Era)
  | skipped(Skip)
  | started(Run)
  | ended(Ending)
  | resolved(Ending)  // A person has found out how an unknown run ended.

pub Event is Json

// Where the latest due time stands. `may_retry` means that its outcome is unknown, and that the job
// was safe to repeat when it started.
pub type Phase = settled | running(Repeat) | may_retry

pub type Account {
  pub readonly eras: List<Era> = [],
  // Every due time up to this one has been dealt with.
  pub readonly through: Moment = Moment.epoch(),
  pub readonly phase: Phase = :settled,
  // The due times whose outcome is unknown, oldest first.
  pub readonly unknown: List<Moment> = [],
}

pub fn Account.new() -> Account { Account {} }

pub fn Account.is_running(self) -> Bool { @phase is :running(_) }

// Returns the latest time that the account knows to have passed.
pub fn Account.reached(self) -> Moment { max(@through, @eras.last()?.from else @through) }

pub fn Account.accepts(self, event: Event) -> Bool {
  match event {
    :scheduled(era) => era.from >= @reached()
    :skipped(skip) => not @is_running() and skip.span.first > @through
    :started(run) => not @is_running() and (run.first_due() > @through or @is_fair_retry(run))
    :ended(ending) => @is_running() and ending.due == @through
    :resolved(ending) => @unknown.has(ending.due) and ending.outcome != :unknown
  }
}

fn Account.is_fair_retry(self, run: Run) -> Bool {
  @phase == :may_retry and run == Run { due: @through, repeat: :safe }
}

// Returns false, and changes nothing, if the account doesn't accept the event.
pub fn Account.apply(edit self, event: Event) -> Bool {
  if not @accepts(event) { return false }
  match event {
    :scheduled(era) => @eras.push(era)
    :skipped(skip) => {
      @through = skip.span.last
      @phase = :settled
    }
    :started(run) => {
      if run.due == @through { @unknown.retain(due => due != run.due) }
      @through = run.due
      @phase = :running(run.repeat)
    }
    :ended(ending) => {
      is_unknown = ending.outcome == :unknown
      if is_unknown { @unknown.push(ending.due) }
      @phase = if is_unknown and @phase == :running(:safe) { :may_retry } else { :settled }
    }
    :resolved(ending) => {
      @unknown.retain(due => due != ending.due)
      if ending.due == @through { @phase = :settled }
    }
  }

  true
}
