import ./samples { at, ended, retrying, started }

// Describes the one row that the events leave.
fn row_after(events: [Event]) -> Text {
  var past = History.new()
  for event in events { past.add("sync", event) }
  [row] = past.rows_in_order() else panic("a due time has one row")
  "{row.fate.name} {row.attempts} {row.detail}"
}

test "a retried time keeps one row, which has its last failure until another attempt ends" {
  start = started("10:00", :safe)
  gave_up: Event = :gave_up(at("10:00"))
  failures = [start, retrying("10:00", "10:01"), start, retrying("10:00", "10:02", "timed out")]
  expect row_after(failures) == "retrying 2 timed out"
  expect row_after(failures + each([gave_up], [start, gave_up])) == "failed 2 timed out"
  expect row_after(failures + [start]) == "running 3 "
  expect row_after(failures + [start, ended("10:00", :completed)]) == "completed 3 "
}
