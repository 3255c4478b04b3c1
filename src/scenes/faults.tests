// What can go wrong during a run: kills, failing disks, other programs and other runs.
import server/scenarios {
  check_concurrent, read_file_bytes, remove_file, run_command, start_command, write_file,
}
import sim
import unix { Stderr }
import /src/main
import ./steps { carry_on, counts_in, with_tool }

with scenarios

// Standard error may fail too. The program still sees that, and the test sees what it tried to say.
type LogsLostErrors {}

LogsLostErrors is Stderr {
  fn write(self, bytes: [u8]) -> Stderr.write {
    outcome = Stderr.write(bytes)
    if outcome is :failed(_) { Log.line("lost {bytes.utf8_lossy()}") }
    outcome
  }
}

test "whatever fails, work that was reported as done isn't lost" {
  set_time_limit(120s)
  scenarios.run(() => with Stderr = LogsLostErrors {} { main.main() }, autostart: false, () => {
    if each(false, true) { _ = carry_on("7100 --from 7050 --all") }

    arguments = "7200 --from 7000 --all"
    stopped = simulate(except: [:power_loss], () => run_command("{arguments} -s hunt -p"))

    // The simulation kills with SIGKILL or SIGTERM.
    if stopped.exit_code != 137 and stopped.exit_code != 143 {
      expect stopped.exit_code == 0
        or (stopped.exit_code == 3 and stopped.stderr.contains("wilson: hunt: "))

      // The last look at FILE comes after the table, and the disk may fail then too.
      if stopped.exit_code == 0 or stopped.stdout != "" {
        expect stopped.stdout == run_command(arguments).stdout and carry_on(arguments) == [19]
      }
    }

    expect carry_on(arguments)[0] >= (counts_in(stopped.stderr).last() else 0)
  })
}

test "whatever fails in a run with other options, the work of both is kept" {
  set_time_limit(120s)
  with_tool(() => {
    earlier = "7100 --from 7000 --near 1000"
    _ = carry_on(earlier)
    arguments = "7200 --from 7050 {each("--near 500", "--all")}"
    stopped = simulate(except: [:power_loss], () => run_command("{arguments} -s hunt -p"))
    expect carry_on(earlier) == [9]
    expect carry_on(arguments)[0] >= (counts_in(stopped.stderr).last() else 0)
  })
}

type Change = emptied | older_copy | last_byte_cut | first_byte_changed | removed

fn Change.applied_to(self, saved: [u8], older: [u8]) -> List<u8>? {
  match self {
    :emptied => []
    :older_copy => copy older
    :last_byte_cut => copy saved[..saved.size - 1]
    :first_byte_changed => concat(["#", saved[1..]])
    :removed => none
  }
}

test "whenever FILE is changed under a run, that either stops or leaves all its work" {
  set_time_limit(120s)
  with_tool(() => {
    _ = carry_on("7020 --from 7000 --all")
    older = read_file_bytes("hunt") else panic("nothing was saved")
    _ = carry_on("7050 --from 7000 --all")

    (arguments, change, operation) = ("7150 --from 7000 --all", each(Change.all), each(1..=60))
    child = start_command("{arguments} --save hunt")
    (exit_code, paused) = sim.pause_at_file_operation(
      operation,
      1m,
      () => child.wait_for_exit(2m),
      _ => {
        left = change.applied_to(read_file_bytes("hunt") else panic("FILE is missing"), older)
        if left is some(bytes) { write_file("hunt", bytes) } else { remove_file("hunt") }
        (left, child.stdout() != "")
      },
    )

    if operation == 60 { expect paused is none }  // So no operation was left out.
    (left, had_printed) = paused else return
    if exit_code == 0 {
      // Once the table is out, the run may have taken its last look.
      if not had_printed { expect carry_on(arguments) == [14] }
    } else {
      expect exit_code == 3 and child.stderr().lines().size == 1
      expect child.stderr().starts_with("wilson: hunt: ")

      // The change may have come just as a line was being added, but nothing follows that one.
      (kept, found) = (left else [], read_file_bytes("hunt") else [])
      expect found.starts_with(kept) and found[kept.size..].count(byte => byte == '\n') <= 2
    }
  })
}

test "two runs at once act like one after the other" {
  second = each("200 -f 50 -s hunt", "200 -f 50 -n 1 -s hunt")
  with_tool(() => check_concurrent("100 -s hunt", second, busy: ["another run"]))
}
