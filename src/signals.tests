// Stopping a run by a signal, at each step of its save.
import server/scenarios { run_command, set_disk_fault, start_command }
import ./main { file_names, saved_from, with_tool }

// Each run is sent `signals`, 0.3 s apart, one `step` of the disk later than the run before, until
// one gets to its end.
fn check_stopped_runs(step: Duration, signals: [SignalKind]) {
  for command in ["a -o old", "t -o new", "a"] { expect run_command(command).exit_code == 0 }
  names = file_names()

  var delay = step / 2
  loop {
    set_disk_fault(:slow(step))
    process = start_command("t")
    _ = tasks.sleep(delay)
    if process.exit_code() is not none { break }
    for signal in signals {
      process.signal(signal)
      _ = tasks.sleep(300ms)
    }

    expect process.wait_for_exit(10s + step * 10) is some(code) and code != 0
    set_disk_fault(:ok)

    // A second Ctrl-C can leave hidden files for the next run to remove.
    if signals.size == 1 { expect file_names() == names }
    saved = saved_from(["old", "new"])
    expect saved == ["old", "old"] or saved == ["new", "new"]
    expect run_command("a").exit_code == 0
    expect file_names() == names
    delay += step
  }

  expect delay > step * 5 and saved_from(["old", "new"]) == ["new", "new"]
}

// A very slow disk stands in for a very long text.
test "a run that's stopped at any point leaves a matching pair of files, and nothing else"
    with scenarios {
  set_time_limit(120s)
  signal = each(SignalKind.int, SignalKind.term, SignalKind.hup)
  step = each(10ms, 1m)
  with_tool(() => check_stopped_runs(step, [signal]))
}

test "a second Ctrl-C at any point leaves a matching pair too" with scenarios {
  set_time_limit(120s)
  with_tool(() => check_stopped_runs(1s, [:int, :int]))
}
