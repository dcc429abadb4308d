// What the commands that only look print.
import error
import unicode
import ./account { Account }
import ./calendar { Era, Span, Timeline, show }
import ./history { Fate, History, Row }
import ./jobs { Job }
import ./journal { Snapshot }
import ./planner

fn format_table(headings: [Text], take rows: List<List<Text>>) -> Text {
  rows.insert(0, copy headings)
  unicode.format_table(rows, List.filled(headings.size, unicode.Align.left))
}

fn show_if_any(moment: Moment?) -> Text {
  if moment is some(known) { show(known) } else { "-" }
}

pub fn next_due(declared: Map<Text, Job>, now: Moment) -> Text {
  var rows = List<List<Text>>()
  for name, job in declared {
    timeline = Timeline.load([Era { from: now, calendar: job.calendar }])
    rows.push([name, show_if_any(timeline.next(now))])
  }

  format_table(["JOB", "NEXT DUE"], rows)
}

fn read_history(folder: Path, only_job: Str?) -> (History, Snapshot) {
  loop {
    var past = History.new()
    snapshot = journal.try_read(folder, (job, event) => {
      if only_job is none or only_job == job { past.add(job, event) }
    }) else continue

    return (past, snapshot)
  }
}

// Lists what became of the due times of one job, or of all of them.
pub fn history(folder: Path, only_job: Str?) -> Text {
  (past, snapshot) = read_history(folder, only_job)
  if only_job is some(name) and not snapshot.accounts.has(name) {
    fail error.other("no runner has seen a job named {name}")
  }

  rows = past.rows_in_order().map(history_cells)
  format_table(["JOB", "OUTCOME", "TIMES", "DUE", "DETAIL"], rows)
}

fn history_cells(row: Row) -> List<Text> {
  Span { first, last, count } = row.span
  due = if count == 1 { show(first) } else { "{show(first)}..{show(last)}" }
  var details = List<Text>()
  if not row.detail.is_empty() { details.push(row.detail) }
  if row.attempts > 1 { details.push("attempt {row.attempts}") }
  [row.job, row.fate.name, "{count}", due, details.join(", ")]
}

// Has a line for each run whose outcome is unknown, and nothing else, so a script can test it.
pub fn unknown(snapshot: Snapshot) -> Text {
  var lines = ""
  for name, job in snapshot.accounts {
    for due in job.unknown { lines.add("{name} {show(due)}\n") }
  }

  lines
}

// Has a line for each job that's failing, and nothing else.
pub fn failing(snapshot: Snapshot) -> Text {
  var lines = ""
  for name, job in snapshot.accounts {
    if job.is_in_force() and job.failing() is some(due) { lines.add("{name} {show(due)}\n") }
  }

  lines
}

// Shows the jobs as a runner last saw them. An overdue time has come, but hasn't been dealt with.
pub fn status(snapshot: Snapshot, now: Moment) -> Text {
  var rows = List<List<Text>>(), notes = ""
  for name, job in snapshot.accounts {
    timeline = Timeline.load(job.eras)
    overdue = timeline.span(job.through, now)?.count else 0
    next = timeline.next(max(now, job.through))
    rows.push([
      name,
      activity(job),
      "{overdue}",
      "{job.unknown.size}",
      show_if_any(next),
      show_if_any(job.last_completed),
    ])
    if job.phase is :retrying(time) { notes.add("{name}: next attempt at {show(time)}\n") }
    if planner.clock_warning(job, now) is some(warning) { notes.add("{name}: {warning}\n") }
  }

  heading = if snapshot.is_runner_alive { "A runner is active." } else { "No runner is active." }
  listing = format_table(["JOB", "STATE", "OVERDUE", "UNKNOWN", "NEXT DUE", "LAST COMPLETED"], rows)
  "{heading}\n{listing}{notes}"
}

fn activity(job: Account) -> Str {
  if job.is_running() { return "running" }
  if job.is_retrying() { return "retrying" }
  if job.is_in_force() { "idle" } else { "removed" }
}
