// What a test can see afterward: the commands that were started, and what the reports print.
import exec
import time
import server/scenarios { run_command }
import /src/calendar { show }
import /src/samples { at }

with scenarios

// Hours are counted from the midnight that a test's first day begins with.
pub fn hour_of(text: Str) -> Int {
  since_midnight = (time.parse(text) else panic("{text} isn't a time")) - at("00:00")
  since_midnight.seconds() / 3600
}

pub fn due_at(hour: Int) -> Text { show(at("00:00") + 1h * hour) }

// The variables that a command was started with.
pub data Launch { job: Text, due: Text, attempt: Text }

fn variable(start: exec.Start, name: Str) -> Text {
  start.env.first_where(given => given.name == name)?.value else panic("{name} isn't set")
}

// Lists every command that has been started, in order.
pub fn launches() -> List<Launch> {
  Exec.start_settings.map(start => Launch {
    job: variable(start, "CATCHUP_JOB"),
    due: variable(start, "CATCHUP_DUE"),
    attempt: variable(start, "CATCHUP_ATTEMPT"),
  })
}

// Gives each command's job and the time of day that it was due, as in "mail 10:00, bill 10:00".
pub fn starts() -> Text {
  launches().map(launch => "{launch.job} {launch.due[11..16]}").join(", ")
}

fn launches_of(name: Str) -> List<Launch> { launches().filter(launch => launch.job == name) }

// Lists a job's commands as `echo $CATCHUP_DUE $CATCHUP_ATTEMPT` would.
pub fn echoed(name: Str) -> List<Text> {
  launches_of(name).map(launch => "{launch.due} {launch.attempt}")
}

// Returns the hour that each of a job's commands was due.
pub fn hours_started(name: Str) -> List<Int> {
  launches_of(name).map(launch => hour_of(launch.due))
}

// Returns what a command prints. It has to succeed.
pub fn output_of(arguments: Str) -> Text {
  result = run_command(arguments)
  expect result.exit_code == 0
  result.stdout
}

// A row of `history`. `first` and `last` are hours.
pub data Listed { job: Text, outcome: Text, count: Int, first: Int, last: Int, detail: Text }

// Returns the rows of one job, or of all of them.
pub fn listed_history(only_job: Str? = none) -> List<Listed> {
  command = if only_job is some(name) { "history {name}" } else { "history" }
  output_of(command).lines()[1..].map(line => {
    cells = line.words().list()
    [job, outcome, count, due, ..] = cells else panic("a row has four cells")
    (first, last) = due.cut_text("..")
    Listed {
      job,
      outcome,
      count: count.to_int() else panic("TIMES is a number"),
      first: hour_of(first),
      last: hour_of(last else first),
      detail: cells[4..].join(" "),
    }
  })
}

// Returns the outcome of each of a job's due times.
pub fn outcomes(name: Str) -> List<Text> {
  listed_history(name).flat_map(row => List.filled(row.count, row.outcome))
}

// Returns the outcome and the detail of each of a job's rows.
pub fn details(name: Str) -> List<Text> {
  listed_history().filter(row => row.job == name).map(row => "{row.outcome}: {row.detail}")
}

pub fn expect_unknown_matches(rows: [Listed]) {
  unknown = rows.filter(row => row.outcome == "unknown").map(row => "{row.job} {due_at(row.first)}")
  expect output_of("unknown").lines().map(line => copy line).sorted() == unknown.sorted()
}
