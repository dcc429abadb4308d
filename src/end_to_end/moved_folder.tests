// A state folder that's moved, replaced or removed while it's in use.
import file_details
import io
import sim
import server/scenarios { run_command, start_command, wait, write_file }
import /src/main { with_jobs }
import /src/runner_lock
import ./helpers/crashes { crash_during, resolve_bill }
import ./helpers/declarations { job, previous }
import ./helpers/machine { go_down_for, jobs_file, journal_file, script, state_folder }
import ./helpers/observed { outcomes, output_of, starts }

with scenarios

const elsewhere = "/home/ann/elsewhere"

const moved_message = "catchup: the state folder was moved or replaced"

// Returns what the state folder's path leads to now.
fn state_files() -> List<(Text, List<u8>)> {
  if not io.exists(state_folder) { return [] }
  io.list_names(state_folder).map(name => (name, io.read("{state_folder}/{name}")))
}

// The ways for the state folder's path to stop leading to the folder that a runner took.
type Move = copied_and_linked | swapped_for_copy | swapped_for_empty | renamed | removed

fn Move.apply(self) {
  files = state_files()
  if self is :copied_and_linked | :removed {
    io.remove_tree(state_folder)
  } else {
    io.rename(state_folder, elsewhere)
  }

  match self {
    :copied_and_linked => {
      io.make_folders(elsewhere)
      file_details.make_symlink(elsewhere, state_folder)
    }
    :swapped_for_copy | :swapped_for_empty => io.make_folders(state_folder)
    :renamed | :removed => {}
  }

  if self is :copied_and_linked | :swapped_for_copy {
    for (name, contents) in files { io.save("{state_folder}/{name}", contents) }
  }
}

test "a runner whose folder is moved stops within 5 s, busy or idle, and saves and starts nothing" {
  with_jobs(job("bill", "0 10,11 * * *"), () => {
    takes = each(1ms, 1_100ms, 1h)
    script("bill", takes)
    go_down_for(150m)
    runner = start_command(if takes == 1ms { "run" } else { each("run", "once") })
    wait(1s)
    each(Move.all).apply()
    (found, started) = (state_files(), starts())

    write_file(jobs_file, job("mail") + previous)
    if each(false, true) { runner.signal(:hup) }
    expect runner.wait_for_exit(5s) == 1 and runner.stderr().contains(moved_message)
    expect state_files() == found and starts() == started
    expect takes != 1h or Exec.signals.has(:term)
  })
}

test "a folder that's moved at any point of a runner's work gets nothing more from that runner" {
  set_time_limit(120s)
  (operation, move) = (each(1..=200), each(Move.all))
  with_jobs(job("bill"), () => {
    script("bill")
    go_down_for(90m)
    (result, after_move) = sim.pause_at_file_operation(
      operation,
      1m,
      () => run_command("once"),
      _ => {
        is_taken = runner_lock.keep_runners_out(state_folder) is none
        if not is_taken { return none }
        move.apply()
        some((state_files(), starts()))
      },
    )

    if operation == 200 { expect after_move is none }  // So no point was left out.
    some(some((found, started))) = after_move else return
    expect state_files() == found and starts() == started
    expect result.stderr.contains(if result.exit_code == 0 { "completed" } else { moved_message })
  })
}

test "a runner that finds its folder half removed reports the move, and not a lost journal" {
  with_jobs(job("bill"), () => {
    script("bill", takes: 2s)
    go_down_for(90m)
    runner = start_command("once")
    wait(1_900ms)
    io.remove(journal_file)
    if each(false, true) { io.remove("{state_folder}/checkpoint") }
    wait(300ms)
    expect not io.exists(journal_file)
    io.remove_tree(state_folder)
    expect runner.wait_for_exit(5s) == 1 and runner.stderr().contains(moved_message)
  })
}

test "a folder that's renamed, with a link left behind, is still the runner's" {
  with_jobs(job("bill"), () => {
    script("bill", takes: 2s)
    go_down_for(150m)
    runner = start_command(each("run", "once"))
    wait(1_900ms)
    io.rename(state_folder, elsewhere)
    wait(each(0s, 1_500ms))
    file_details.make_symlink(elsewhere, state_folder)
    expect output_of("status").starts_with("A runner is active.")
    wait(10s)
    expect outcomes("bill") == ["completed", "completed"] and runner.exit_code() is none | some(0)
  })
}

test "resolve saves nothing in a folder that replaced the one it opened" {
  with_jobs(job("bill"), () => {
    crash_during(["bill"])
    writer = io.lock(journal_file)
    resolver = start_command("{resolve_bill} failed")
    wait(1s)

    // A removal would fail here, since a writer that waits for its turn makes the journal again.
    each(Move.swapped_for_copy, Move.swapped_for_empty, Move.renamed).apply()
    found = state_files()
    _ = take writer
    expect resolver.wait_for_exit(5s) == 1 and state_files() == found
  })
}
