// The file that remembers every event, and how events are appended to it. An intent is also noted
// in the checkpoint before its command starts, so that losing it can't pass for a crash.
//
// The parts have the format of its lines, their replay into accounts, and reading for a report.
part journal/lines, journal/replay, journal/reading

import crc
import error
import io
import json { Json }
import system
import ./account { Account, Ending, Event }
import ./calendar
import ./checkpoint { Checkpoint, way_out }
import ./place { Place }
import ./runner_lock

pub type Unusable = damaged(line_number: Int) | shortened

Unusable is Shown {
  fn text(self) -> LogLine {
    match self {
      :damaged(line_number) => "the journal is damaged at line {line_number}; {way_out}"
      :shortened => "the journal has lost records; {way_out}"
    }
  }
}

// A runner creates the journal even if it has no jobs, so this is likely to be the wrong folder.
fn no_journal(folder: Path) -> error.Error {
  error.other("there's no journal in {folder.display()}")
}

// The journal, open for adding. Other processes may add to it too, between this one's turns. It
// writes through the open folder and never by its path, so nothing lands in one that replaces it.
pub type Journal {
  pub readonly folder: io.Folder,
  pub readonly place: Place,
  replay: Replay,
  bookmark: io.Bookmark?,
}

// Opens a journal that a runner has created.
pub fn Journal.open(path: Path) -> Journal {
  folder = io.Folder.open_to_edit(path)
  if checkpoint.read(folder) is none and not folder.exists("journal") { fail no_journal(path) }
  Journal.open_in(Place.of(path, folder), folder)
}

// Creates the journal if the folder is new.
pub fn Journal.open_in(take place: Place, take folder: io.Folder) -> Journal {
  var journal = Journal { folder, place, replay: Replay {}, bookmark: none }
  journal.refresh()
  journal
}

// Takes in what other processes have added.
pub fn Journal.refresh(edit self) {
  turn = @take_turn()
  @bookmark = turn.into_bookmark()
}

pub fn Journal.accounts(self) -> read Map<Text, Account> { @replay.accounts }

pub fn Journal.account(self, job: Str) -> read Account { @replay.account(job) }

// Returns true once the event is on the disk, or false if the job's account refuses it. After a
// failure, the accounts may be ahead of the disk, so this Journal mustn't be used again.
pub fn Journal.append(edit self, job: Str, event: Event) -> Bool {
  // An event counts as saved only if its account took it, and it was then written and synced.
  claim if succeeds and result {
    (last Account.apply(_, applied) returned true and is_saved_form(applied, event))
      and io.Appender.add returned _
  }

  // All that's written is one line, which reads back as this job's event.
  claim io.Appender.add.calls.size <= 1
  claim before io.Appender.add(_, written) {
    written.last() == '\n'
      and decode(written[..written.size - 1]) is some(read_back)
      and read_back.job == job
      and is_saved_form(read_back.event, event)
  }

  // It's written in this journal's own folder, which was still at its path once the turn had come.
  claim before io.Folder.open_appender(folder, _, _) { identical(folder, old @folder) }
  claim before io.Appender.add(_, _) {
    after io.Folder.open_appender(_, _, _) returned _ { Place.is_unmoved returned true }
  }

  // The accounts take a line exactly when the file does.
  claim before io.Appender.add(_, written) {
    last Replay.add(_, line) returned some(_) and written == line + ['\n']
  }

  claim if succeeds and not result {
    io.Appender.add never called and last Replay.add returned none
  }

  claim after io.Appender.add(_, _) returned _ { io.Appender.sync called }
  claim if succeeds { io.Appender.sync never failed }

  // An intent counts as saved only once the checkpoint covers it, and all that came before it.
  claim if succeeds and result and event is :started(_) {
    last checkpoint.save(_, reached) returned _
      and reached.size == @replay.end
      and reached.crc == @replay.crc
  }

  // The checkpoint never gets ahead of the disk, where a power cut would then look like damage.
  claim before checkpoint.save(_, _) {
    io.Appender.sync returned _
      and after io.Appender.add(_, _) returned _ { io.Appender.sync returned _ }
  }

  at = Clock.now()  // The clock may be changed during the wait for a turn.
  var turn = @take_turn()
  line = encode(Record { at, job, event })
  is_accepted = @replay.add(line) is not none
  if is_accepted {
    turn.add(line + "\n")
    turn.sync()
    if event is :started(_) { @save_checkpoint() }
  }

  @bookmark = turn.into_bookmark()
  is_accepted
}

spec fn has_reached_checkpoint() -> Bool {
  any Replay.read_on(replay, _, _) returned _ { replay.awaited is none }
}

// Locks the file, and catches up with whatever has happened to it.
fn Journal.take_turn(edit self) -> io.Appender {
  // Unless the file is unchanged, it's read, cut where its whole lines end, and synced.
  claim if succeeds and result.change is not :same {
    Replay.read_on returned _ and result.size == @replay.end and io.Appender.sync returned _
  }

  // It's read from the start unless it has only grown.
  claim before Replay.read_on(replay, _, _) {
    every io.Folder.open_appender returned opened { opened.change is :grown(_) or replay.end == 0 }
  }

  // Nothing is cut off, or put in the checkpoint, while the journal lacks part of the saved one.
  claim before io.Appender.cut_to(_, _) { has_reached_checkpoint() }
  claim before checkpoint.save(_, _) { has_reached_checkpoint() and io.Appender.sync returned _ }

  // It has a turn only if the folder was then still at its path, and no sync failed.
  claim if succeeds {
    after io.Folder.open_appender(_, _, _) returned _ { Place.is_unmoved returned true }
  }

  claim if succeeds { io.Appender.sync never failed }

  // Opening a journal that has been deleted would create an empty one.
  had_records = @replay.end > 0 or checkpoint.read(@folder) is not none
  if had_records and not @folder.exists("journal") { fail Unusable.shortened }

  var turn = @folder.open_appender("journal", @bookmark.take())
  @place.check_unmoved()
  saved = checkpoint.read(@folder)  // Another writer may have moved it on during the wait.
  if turn.change is :same and saved == @replay.last_intent { return turn }

  has_lost_records = turn.change is not :grown(_) and not @replay.is_start_of(turn.file)
  if turn.change is not :grown(_) { @replay = Replay {} }
  @replay.look_out_for(saved)
  @replay.read_on(turn.file, _ => {})
  if has_lost_records or @replay.awaited is not none { fail Unusable.shortened }

  // A writer that was killed may have left its last line torn, or whole but not yet synced, or not
  // yet in the checkpoint. An older version left no checkpoint at all.
  turn.cut_to(@replay.end)
  turn.sync()
  if saved != @replay.last_intent { @save_checkpoint() }
  turn
}

// Call this only during a turn, and once the journal is synced.
fn Journal.save_checkpoint(self) {
  checkpoint.save(@folder, @replay.last_intent else panic("the journal has an intent"))
}
