// What became of each due time, as the journal's records tell it.
import ./account { Event, Outcome }
import ./calendar { Span, show }

pub type Fate = running | retrying | completed | failed | combined | skipped | unknown

pub data Row { job: Text, span: Span, fate: Fate, detail: Text = "", attempts: Int = 0 }

// A row is found by its job and its first due time, so a run's later events update the same row.
pub type History {
  rows: Map<(Text, Moment), Row> = Map(),
  // Each job's row as it stood after its latest attempt that was to be retried.
  last_failures: Map<Text, Row> = Map(),
}

pub fn History.new() -> History { History {} }

// The job's account has to have accepted the event.
pub fn History.add(edit self, job: Str, event: Event) {
  match event {
    :scheduled(_) => {}
    :skipped(skip) =>
      @put(Row { job, span: skip.span, fate: :skipped, detail: skip.reason.description })
    :started(run) => {
      if run.combined is some(span) {
        @put(Row { job, span, fate: :combined, detail: "into {show(run.due)}" })
      }

      attempts = (@rows.get((job, run.due))?.attempts else 0) + 1
      @put(Row {
        job,
        span: Span { first: run.due, last: run.due, count: 1 },
        fate: :running,
        attempts,
      })
    }
    :ended(ending) | :resolved(ending) => {
      edit row = @rows.get((job, ending.due)) else panic("a run starts before it ends")
      row.fate = fate_of(ending.outcome)
      row.detail = ending.detail
    }
    :retrying(retry) => {
      edit row = @rows.get((job, retry.due)) else panic("a run starts before it fails")
      row.fate = :retrying
      row.detail = retry.detail
      @last_failures[job] = row
    }
    // The row may have an intent since then, which got too late to start.
    :gave_up(_) => {
      failure = @last_failures.get(job) else panic("only a retry is given up")
      @put(Row { ..failure, fate: :failed })
    }
  }
}

fn History.put(edit self, take row: Row) { @rows[(row.job, row.span.first)] = row }

table fate_of(outcome: Outcome) -> Fate {
  :completed => :completed
  :failed    => :failed
  :unknown   => :unknown
  :skipped   => :skipped
}

// Returns the rows by due time, and then by job.
pub fn History.rows_in_order(self) -> List<Row> {
  var rows = @rows.values()
  rows.sort_by(row => (row.span.first, row.job[..]))
  rows
}
