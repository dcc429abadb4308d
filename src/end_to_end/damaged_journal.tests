// A journal that's torn, damaged or missing some of its records.
import io
import server/scenarios {
  CommandResult, power_loss, read_file, read_file_bytes, remove_file, run_command, start_command,
  wait, write_file,
}
import /src/main { with_jobs }
import ./helpers/crashes { crash_during, resolve_bill }
import ./helpers/declarations { job, new_year }
import ./helpers/journals { old_intent, old_journal, saved_journal }
import ./helpers/machine { go_down_for, journal_file, run_once, script, state_folder }
import ./helpers/observed { echoed, launches, output_of, starts }

with scenarios

// The command has to exit with 1, give the way out, start nothing and leave the journal as it is.
fn expect_refusal(command: Str) {
  (found, started) = (read_file_bytes(journal_file), starts())
  result = run_command(command)
  expect result.exit_code == 1 and result.stdout == ""
  expect ["is damaged", "has lost records"].any(why => result.stderr.contains("the journal {why}"))
  expect result.stderr.contains("move the state folder aside")
  expect read_file_bytes(journal_file) == found and starts() == started
}

test "a damaged journal stops every command that reads it, and nothing starts" {
  command = each("run", "once", "status", "history", "unknown", "failing", "{resolve_bill} failed")
  with_jobs(job("bill"), () => {
    script("bill")
    go_down_for(90m)
    go_down_for(1h)
    saved = read_file(journal_file) else panic("a runner has written it")
    write_file(journal_file, saved.replace("unsafe", "safe"))
    way_out = "move the state folder aside, and every job starts afresh from then"
    expect run_command(command) == CommandResult {
      exit_code: 1,
      stderr: "catchup: the journal is damaged at line 2; {way_out}\n",
    }

    expect starts() == "bill 10:00"
  })
}

test "zeros over the journal's last lines don't get its runs repeated" {
  with_jobs(job("bill"), () => {
    script("bill")
    go_down_for(150m)
    first_line = saved_journal()
    run_once()
    zeros = List.filled(saved_journal().size - first_line.size, u8(0))
    write_file(journal_file, first_line + zeros)
    expect_refusal("once")
    expect_refusal("history")
  })
}

test "one zero or a lost newline in the journal's last intent is refused once its command began" {
  with_jobs(job("bill"), () => {
    crash_during(["bill"])
    var bytes = saved_journal()
    if each(false, true) { bytes[bytes.size - 20] = 0 } else { _ = bytes.pop() }
    write_file(journal_file, bytes)
    expect_refusal("once")
  })
}

test "an old journal with a torn intent opens, and is protected from then on" {
  with_jobs(job("diary", new_year), () => {
    script("diary")
    write_file(journal_file, old_journal + old_intent[..50])
    run_once()
    expect echoed("diary") == ["2020-01-01T00:00:00Z 1", "2021-01-01T00:00:00Z 1"]

    for damaged in [old_journal + "\u{0}".repeat(40), old_journal, ""] {
      write_file(journal_file, damaged)
      for command in ["once", "unknown", "history"] { expect_refusal(command) }
    }

    expect output_of("--state fresh once") == "" and launches().size == 2
  })
}

test "an old journal with a torn result opens, and its run is unknown" {
  torn = `004a8f5f {"at":"1970-01-01T00:00:00Z","job":"diary","event":`
  with_jobs(job("diary", new_year), () => {
    script("diary")
    write_file(journal_file, old_journal + old_intent + torn)
    run_once()
    expect echoed("diary") == ["2021-01-01T00:00:00Z 1"]
    expect output_of("unknown") == "diary 2020-01-01T00:00:00Z\n"
  })
}

// Each number is taken modulo the journal's size, or its number of lines.
type Damage =
  | deleted
  | cut_to(size: u16)
  | zeroed_from(u16)
  | byte_changed(u16, to: u8)
  | older_copy(lines: u16)
  | line_removed(u16)
  | another_journal

fn Damage.apply(self, take journal: List<u8>, another: [u8]) -> List<u8>? {
  var lines = journal[..journal.size - 1].split('\n').map(line => line + ['\n'])
  match self {
    :deleted => return none
    :cut_to(size) => journal.truncate(Int(size) % journal.size)
    :zeroed_from(from) => for index in Int(from) % journal.size..journal.size { journal[index] = 0 }
    :byte_changed(index, to) => journal[Int(index) % journal.size] = to
    :older_copy(count) => return lines[..Int(count) % lines.size].join([])
    :line_removed(index) => {
      _ = lines.remove(Int(index) % lines.size)
      return lines.join([])
    }
    :another_journal => return copy another
  }

  journal
}

fn through_last_intent(journal: [u8]) -> [u8] {
  var end = 0, intent_end = 0
  for line in journal.split('\n') {
    end += line.size + 1
    if line.contains(`"started"`) { intent_end = end }
  }

  journal[..intent_end]
}

// What happened after the last command started. With `upgraded`, an old version made the runs, and
// this one has only opened the journal.
type Sequel = finished | killed | power_cut | still_going | upgraded

fn check_damage(damage: Damage, sequel: Sequel) {
  with_jobs(job("bill"), () => {
    script("bill", takes: 2s)
    go_down_for(150m)
    runner = start_command("once")
    wait(if sequel is :finished | :upgraded { 5s } else { 3s })
    whole = saved_journal()
    match sequel {
      :killed => runner.signal(:kill)
      :power_cut => power_loss()
      :upgraded => {
        io.remove_tree(state_folder)
        write_file(journal_file, whole)
        run_once()
      }
      :finished | :still_going => {}
    }

    another = old_journal + "{old_journal.lines()[1]}\n".repeat(9)
    damaged = damage.apply(whole, another)
    if damaged is some(bytes) { write_file(journal_file, bytes) } else { remove_file(journal_file) }
    wait(2s)

    if damaged?.starts_with(through_last_intent(whole)) == true {
      _ = run_command("once")  // It may refuse, or take the loss for a crash.
    } else {
      expect read_file_bytes(journal_file) == damaged
      expect sequel != :still_going or runner.exit_code() == 1
      for command in [
        "run",
        "once",
        "status",
        "history",
        "unknown",
        "failing",
        "{resolve_bill} failed",
      ] {
        expect_refusal(command)
      }
    }

    expect starts() == "bill 10:00, bill 11:00"
    io.rename(state_folder, "/home/ann/aside")
    go_down_for(1h)
    run_once()
    expect starts() == "bill 10:00, bill 11:00, bill 12:00"
  })
}

test "whatever happens to the journal, no unsafe run is started twice" (
  damage: Damage,
  sequel: Sequel,
) {
  set_time_limit(120s)
  check_damage(damage, sequel)
}
