// Reads the journal for a report, without changing it or holding up a runner.
part of journal

pub data Snapshot { accounts: Map<Text, Account>, is_runner_alive: Bool }

pub fn read(folder: Path) -> Snapshot {
  loop {
    if try_read(folder, (_, _) => {}) is some(snapshot) { return snapshot }
  }
}

// Passes each event to `visit` with its job's name, and changes nothing. If no runner is alive, a
// run that has no result is ended as unknown, just as the next runner will record it.
//
// Writers carry on meanwhile. It returns none if what it has read no longer stands, as when a torn
// end has been written over. The caller then has to forget those events, and try again.
pub fn try_read(folder: Path, visit: fn(Str, Event)) -> Snapshot? {
  // The only lock that it tries is one that it can't get while a runner is going.
  claim never uses io.File.lock except [runner_lock.keep_runners_out]
  claim never uses files except [files.read, runner_lock.keep_runners_out]

  // A writer saves the checkpoint after the journal, so it's read before.
  var replay = Replay { awaited: checkpoint.read(io.Folder.open_to_read(folder)) }
  path: Path = "{folder}/journal"
  file = io.open(path) catch io.Error { reason: :missing, .. } {
    if replay.awaited is not none { fail Unusable.shortened }
    fail no_journal(folder)
  }

  // The lines only go with the look at the runner if the file stood still for both. Each round
  // reads just what's new, so it soon fits between two of a runner's writes.
  opened = file.stat()
  var seen = opened, is_runner_alive = false
  loop {
    is_runner_alive = runner_lock.keep_runners_out(folder) is none
    replay.read_on(file, record => visit(record.job, record.event)) catch e {
      if file.stat() != seen { return none }
      fail e
    }

    latest = try io.stat(path)
    if not latest.is_same_file(opened) { return none }
    if latest == seen { break }
    seen = latest
  }

  // A writer whose sync fails takes its line back.
  if seen != opened and not replay.is_start_of(file) { return none }
  if replay.awaited is not none { fail Unusable.shortened }

  var snapshot = Snapshot { accounts: take replay.accounts, is_runner_alive }
  if is_runner_alive { return snapshot }

  for name, edit job in snapshot.accounts {
    crash: Event = :ended(Ending.of_crash(job.through))
    if job.apply(crash) { visit(name, crash) }
  }

  snapshot
}
