// Why a runner stops before its work is done, and what it then saves. Each reason is a failure, and
// `serve_until_stopped` handles them all. A runner looks for each reason after every wait, and
// again around the saving of each intent.
part of runner

// A runner that's waiting looks this often for a reason to stop that comes with no signal.
const watch_interval = 1s

// The runner has read a SIGTERM or a SIGINT.
pub data Signaled { signal: unix.SignalKind }

// However it ends, no command is left running.
fn Runner.serve_until_stopped(
  edit self,
  jobs_file: Path,
  mode: Mode,
  signals: sockets.SignalQueue,
) {
  @serve(jobs_file, mode, signals) catch reason {
    match reason {
      // The exits still mean something, so a run that had timed out is saved as failed.
      Signaled(_) => @stop_and_record_exits()

      // A command that can't print may fail or hang for that reason alone, so no exit is believed.
      // The journal is still the runner's, so it saves each unfinished run as unknown.
      terminals.Closed(_) => {
        @commands.stop_all()
        record_unfinished_runs(edit @journal, Ending.of_stop)
      }

      // Nothing more is saved, since a folder that has moved is no longer the runner's, and any
      // other failure may have left its accounts ahead of the disk. Whoever next reads the journal
      // takes its unfinished runs to be unknown, as after a crash.
      else => @commands.stop_all()
    }

    fail reason
  }
}

fn Runner.stop_and_record_exits(edit self) {
  for name in @timelines.keys() { @commands.stop(name) }
  while not @commands.is_empty() {
    @commands.wait()
    @record_exits(is_stopping: true) catch e {
      @commands.stop_all()
      fail e
    }
  }
}

// Fails if there's any reason to stop, and otherwise returns whether a SIGHUP has come. `first` is
// a signal that has already been read. The surroundings outrank a signal, since they decide what
// may be saved.
fn Runner.check_for_stop(self, first: unix.SignalKind?, signals: sockets.SignalQueue) -> Bool {
  urgent = most_urgent(first, signals)
  check_surroundings(@journal.place, @terminals)
  if urgent is some(signal) and signal is :term | :int { fail Signaled { signal } }
  urgent is some(:hup)
}

// A wait can end for an exit or a SIGHUP while an earlier request to stop is still unread. So this
// reads on, until it has such a request or no signal is left.
fn most_urgent(first: unix.SignalKind?, signals: sockets.SignalQueue) -> unix.SignalKind? {
  var signal = first
  while signal is not some(:term | :int) and signals.next(0s) is some(unread) {
    invariant (signal is some(:term | :int))
      == (first is some(:term | :int) or sockets.SignalQueue.next returned some(:term | :int))

    signal = unread
  }

  signal
}

// Fails if the state folder has moved or the terminal has closed. The terminal comes last, since
// looking for the folder may take all of `link_wait`.
fn check_surroundings(place: Place, terminals: Terminals, link_wait: Duration = usual_link_wait) {
  place.check_unmoved(link_wait)
  terminals.check_open()
}

// Returns once the surroundings look wrong. It only ends a wait, and leaves it to `check_for_stop`
// to give a link time to appear, and to report what it then finds.
fn watch_surroundings(place: Place, terminals: Terminals) {
  while tasks.sleep(watch_interval) is :woke {
    check_surroundings(place, terminals, link_wait: 0s) catch _ { return }
  }
}
