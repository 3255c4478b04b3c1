// These tests run the real main on a simulated machine.
import server/scenarios {
  CommandResult, check_concurrent, read_file, read_file_bytes, remove_file, run_command,
  start_command, write_file,
}
import sim
import unix { Stderr }
import ./slow
import ./slow_output { primes_for, table_for }

fn with_tool(scene: fn()) { scenarios.run(main, autostart: false, scene) }

test "5, 13 and 563 turn up" with scenarios {
  with_tool(() => {
    expect run_command("600 --near 0") == CommandResult {
      stdout: """
        prime  residue  quotient
            5       24         0  Wilson prime
           13      168         0  Wilson prime
          563   316968         0  Wilson prime
        Tested 109 primes up to 600: 3 Wilson primes and 0 near misses.

        """,
    }
  })
}

test "the residues' column widens with the limit" with scenarios {
  with_tool(() => {
    expect run_command("1300 --from 500 --near 1").stdout == """
      prime   residue  quotient
        563    316968         0  Wilson prime
       1277   1629451        -1  near miss
      Tested 116 primes from 500 to 1,300: 1 Wilson prime and 1 near miss.

      """
  })
}

test "near misses are listed on both sides of zero, and --all adds the rest" with scenarios {
  with_tool(() => {
    expect run_command("19 -n 2").stdout == """
      prime  residue  quotient
          2        1         1  near miss
          3        2         1  near miss
          5       24         0  Wilson prime
          7       34        -2  near miss
         11       10         1  near miss
         13      168         0  Wilson prime
         19       37         2  near miss
      Tested 8 primes up to 19: 2 Wilson primes and 5 near misses.

      """
    expect run_command("19 -n 2 --all").stdout.contains("\n   17       84         5\n")
  })
}

test "the residues that are printed are those of the slow factorials" with scenarios {
  with_tool(() => {
    lines = run_command("1000 --all").stdout.lines().map(line => "{line}")
    expect lines.size == 168 + 2
    for index, prime in slow.primes_up_to(1000) {
      cells = lines[index + 1].words().list()
      expect cells[0] == "{prime}"
      expect cells[1] == "{slow.residue(prime)}"
    }
  })
}

test "a limit may have no primes under it, or be the only one" with scenarios {
  with_tool(() => {
    expect run_command("0").stdout.contains("Tested 0 primes up to 0: 0 Wilson primes and 0 near")
    expect run_command("1").stdout.contains("Tested 0 primes up to 1:")
    expect run_command("2").stdout.contains("Tested 1 prime up to 2: 0 Wilson primes and 1 near")
  })
}

test "--from tests a range, with both of its ends" with scenarios {
  with_tool(() => {
    expect run_command("577 --from 563 --all") == CommandResult {
      stdout: """
        prime  residue  quotient
          563   316968         0  Wilson prime
          569   187200      -240
          571   237535      -155
          577   248686      -146
        Tested 4 primes from 563 to 577: 1 Wilson prime and 0 near misses.

        """,
    }

    expect run_command("1000 -f 0").stdout.contains("Tested 168 primes from 0 to 1,000:")
    expect run_command("1000 -f 1000").stdout.contains("Tested 0 primes from 1,000 to 1,000:")
    for from in ["101", "-1", "many"] {
      result = run_command("100 --from {from}")
      expect result.exit_code == 2 and result.stdout == "" and result.stderr.contains("--from")
    }
  })
}

test "--progress counts the range's primes, piece by piece" with scenarios {
  with_tool(() => {
    expect run_command("600 --progress") == CommandResult {
      stdout: run_command("600").stdout,
      stderr: "Done 0 of 109 primes.\nDone 1 of 109 primes.\nDone 109 of 109 primes.\n",
    }

    expect run_command("577 -f 563 -p").stderr == "Done 0 of 4 primes.\nDone 4 of 4 primes.\n"
    expect run_command("28 -f 24 -p").stderr == "Done 0 of 0 primes.\n"

    // The 1,228 odd primes make 26 blocks of up to 48.
    shown = run_command("10000 -p").stderr
    expect shown.lines().size == 2 + 26 and shown.ends_with("\nDone 1,229 of 1,229 primes.\n")
  })
}

test "a budget that's too small is refused, and the one that it asks for works" with scenarios {
  with_tool(() => {
    expect run_command("3000 --memory 10K") == CommandResult {
      exit_code: 1,
      stderr: "wilson: a budget of 10K is too small for this limit, which needs --memory 20K\n",
    }

    expect run_command("3000 --memory 19K").exit_code == 1
    expect run_command("3000 --memory 20K").exit_code == 0
    expect run_command("0 --memory 0").exit_code == 1
    expect run_command("72057594037927935").exit_code == 1
  })
}

test "the budget changes the levels that are kept, and not the output" with scenarios {
  with_tool(() => {
    least = plan.min_bytes(Range.up_to(160_000))
    tight = run_command("160000 --all --verbose --memory {least}")
    roomy = run_command("160000 --all --verbose")
    expect tight.stdout == roomy.stdout
    expect tight.stderr
      == "Took up to {least.with_commas()} bytes on 1 core, and kept 0 of 1 level in each block.\n"
    expect roomy.stderr.contains("kept 1 of 1 level")
  })
}

test "a bad command line is refused" with scenarios {
  with_tool(() => {
    for arguments in ["", "many", "-5", "100 --near -1", "100 -m lots", "72057594037927936"] {
      result = run_command(arguments)
      expect result.exit_code == 2 and result.stdout == "" and result.stderr != ""
    }
  })
}

type SmallLimit = Int where 0 <= it <= 700

// Checks that a run prints what the slow factorials give, and nothing else.
fn check_output(arguments: Str) {
  expect run_command(arguments) == CommandResult { stdout: table_for(arguments) }
}

test "any options print what the slow factorials give" (
  limit: SmallLimit,
  start: SmallLimit,
  near: Distance,
  all: Bool,
) with scenarios {
  with_tool(() => {
    arguments = "{limit} --near {near}{if all { " --all" } else { "" }}"
    check_output(arguments)
    check_output("{arguments} --from {start % (limit + 1)}")
  })
}

// Returns how many primes each line of progress says are done.
fn counts_in(stderr: Str) -> List<Int> {
  stderr.lines()
    .filter_map(line => (try line.strip_prefix("Done ")).cut(' ').0.replace(",", "").to_int())
}

// Runs an installment of the hunt in the file "hunt", and returns the counts in its progress. It
// has to print what a fresh search does, and what the slow factorials give.
fn carry_on(arguments: Str) -> List<Int> {
  result = run_command("{arguments} --save hunt --progress")
  (counts, total) = (counts_in(result.stderr), primes_for(arguments).size)
  lines =
    counts.map(count => "Done {count.with_commas()} of {total.with_noun("prime", "primes")}.\n")
  expect result == CommandResult { stdout: table_for(arguments), stderr: lines.join("") }
  expect result.stdout == run_command(arguments).stdout and counts.last() == total
  expect every i in 1..counts.size { counts[i - 1] < counts[i] }
  counts
}

test "a hunt is saved, looked into and extended" with scenarios {
  with_tool(() => {
    expect run_command("600 --near 1 --save hunt") == run_command("600 --near 1")

    before = read_file("hunt")
    check_output("110 -f 3 -n 1 -s hunt")
    expect read_file("hunt") == before

    expect carry_on("10000 --near 1 --memory 4M")[0] == 109
    expect run_command("10000 --near 1 --save hunt").stdout == """
      prime     residue  quotient
          2           1         1  near miss
          3           2         1  near miss
          5          24         0  Wilson prime
         11          10         1  near miss
         13         168         0  Wilson prime
        107         106         1  near miss
        563      316968         0  Wilson prime
       1277     1629451        -1  near miss
       4931        4930         1  near miss
      Tested 1,229 primes up to 10,000: 3 Wilson primes and 6 near misses.

      """
  })
}

test "--near may change from run to run, and going back loses nothing" with scenarios {
  with_tool(() => {
    check_output("200 --near 5 --save hunt")
    check_output("200 --near 1 --save hunt")
    expect carry_on("300 --near 5")[0] == 46
    expect carry_on("600 --from 100 --near 2")[0] == 37
  })
}

test "work with --all counts for a run with any --near" with scenarios {
  with_tool(() => {
    check_output("30 --all --near 0 --save hunt")
    check_output("30 --from 10 --all --near 5 --save hunt")
    expect carry_on("50")[0] == 10
  })
}

const hunt_to_600: Text =
  "%wilson-hunt 1 --near 10 2e72da211a34cf28\n\n2 2 2:1 8378b5af4afc6020\n\n"
    + "3 599 3:1 5:0 7:-2 11:1 13:0 17:5 19:2 23:8 37:7 47:6 61:-5 71:-2 79:-6 107:1 157:-6 "
    + "281:-4 349:8 421:7 523:10 563:0 c7af0caec02ca07f\n"

test "a hunt that an earlier build saved can change options too" with scenarios {
  with_tool(() => {
    write_file("hunt", hunt_to_600)
    expect carry_on("1000 --near 1")[0] == 109
  })
}

test "saved primes between gaps count as done from the start, and are listed once" with scenarios {
  with_tool(() => {
    write_file("hunt", concat([
      "%wilson-hunt 1 --near 1 a1dfe95cec2f9c9a\n\n101 109 107:1 a982face54df09c0\n\n",
      "563 569 563:0 bc8b2e007d355955\n\n211 299 b0985d4487bb3f2f\n",
    ]))

    expect carry_on("600 --near 1")[0] == 22
  })
}

test "a run that lists more does the work again, once" with scenarios {
  with_tool(() => {
    _ = carry_on("600 --near 1")
    before = read_file("hunt")
    expect carry_on("600 --near 0") == [109] and read_file("hunt") == before
    check_output("600 --near 0 --save hunt")

    // --near 1 lists every prime up to 3, and --near 20 every one up to 41.
    expect carry_on("600 --near 20") == [2, 109]
    expect carry_on("600 --all") == [13, 109]
    for options in ["", "--near 1", "--near 20", "--near 200", "--all --near 0"] {
      expect carry_on("600 {options}") == [109]
    }
  })
}

data Installment { ends: (SmallLimit, SmallLimit), near: u8, all: Bool }

fn Installment.arguments(self) -> Text {
  (a, b) = @ends
  "{max(a, b)} -f {min(a, b)} -n {@near}{if @all { " --all" } else { "" }}"
}

fn Installment.has(self, prime: Int) -> Bool {
  min(@ends.0, @ends.1) <= prime <= max(@ends.0, @ends.1)
}

// True if it tested the prime, and would list it with any quotient that the later one would.
fn Installment.settles(self, prime: Int, later: Installment) -> Bool {
  @has(prime) and every distance in 0..=prime / 2 {
    @all or distance <= @near or not (later.all or distance <= later.near)
  }
}

// Each has to start from all that the earlier ones settled, and all have to stay done.
fn check_installments(installments: [Installment]) {
  for at, next in installments {
    done = primes_for(next.arguments())
      .count(prime => installments[..at].any(earlier => earlier.settles(prime, next)))
    expect carry_on(next.arguments())[0] == done
  }

  saved = read_file("hunt")
  for earlier in installments { expect carry_on(earlier.arguments()).size == 1 }
  expect read_file("hunt") == saved
}

test "installments that overlap or leave gaps start from all that's saved" (
  ranges: [(SmallLimit, SmallLimit); 4],
  near: u8,
  all: Bool,
) with scenarios {
  set_time_limit(120s)
  with_tool(() => check_installments(ranges.map(ends => Installment { ends, near, all })))
}

test "installments that each have their own options start from all that's settled" (
  installments: [Installment; 4],
) with scenarios {
  set_time_limit(120s)
  with_tool(() => check_installments(installments))
}

fn refusal(message: Str) -> CommandResult {
  CommandResult { exit_code: 3, stderr: "wilson: {message}\n" }
}

test "a file that's refused is named, and left as it was" with scenarios {
  with_tool(() => {
    write_file("shopping.txt", "eggs\nmilk\n")
    expect run_command("600 --save shopping.txt")
      == refusal("shopping.txt: it isn't a saved hunt, or its first line is damaged")
    expect read_file("shopping.txt") == "eggs\nmilk\n"
    expect run_command("600 --save no/hunt") == refusal("no/hunt: no such file or folder")
  })
}

test "a hunt with a digit of its checksum changed opens, and can be extended" with scenarios {
  with_tool(() => {
    write_file("hunt", hunt_to_600.replace("cf28", "cf20"))
    expect carry_on("1000 --near 1")[0] == 109
    expect carry_on("1300 --near 1")[0] == 168
  })
}

test "a hunt with a digit of its --near changed isn't taken to list more than it does"
    with scenarios {
  with_tool(() => {
    write_file("hunt", hunt_to_600.replace("--near 10", "--near 90"))

    // This has to list primes that the hunt left out, such as 29, whose quotient is -11.
    check_output("130 --near 20 --save hunt")
    expect carry_on("1000 --from 100")[0] == 84
  })
}

test "a hunt whose line ends have become CR LF opens, and can be extended" with scenarios {
  with_tool(() => {
    write_file("hunt", hunt_to_600.replace("\n", "\r\n"))
    expect carry_on("1000 --near 0")[0] == 109
    expect carry_on("1100 --near 0")[0] == 168
  })
}

test "another version's hunt isn't taken for a damaged one" with scenarios {
  with_tool(() => {
    other = hunt_to_600
      .replace("hunt 1 --near 10 2e72da211a34cf28", "hunt 2 --near 10 348ec90e1fd3be51")
      .replace("8378b5af4afc6020", "5ed16d9084d950d5")
      .replace("c7af0caec02ca07f", "9b05547ef9a026f8")
    write_file("other", other)
    expect run_command("600 --save other")
      == refusal("other: it isn't a saved hunt, or its first line is damaged")
    expect read_file("other") == other
  })
}

test "the command line and the budget are refused before the file is made" with scenarios {
  with_tool(() => {
    expect run_command("600 --from 601 --memory 1K --save hunt").exit_code == 2
    refused = run_command("600 --memory 1K --save hunt")
    expect refused.exit_code == 1 and read_file("hunt") is none
    needed = refused.stderr.words().last() else panic("the refusal is empty")
    expect carry_on("600 --memory {needed}") == [0, 1, 109]
  })
}

test "a changed byte costs at most its own record" with scenarios {
  set_time_limit(120s)
  with_tool(() => {
    _ = carry_on("13 -n 1")
    _ = carry_on("31 -f 14 -n 1")
    whole = read_file_bytes("hunt") else panic("nothing was saved")
    for at in 0..whole.size {
      var changed = copy whole
      changed[at] ^= 1
      write_file("hunt", changed)
      if at <= whole.find_or_end('\n') {
        expect carry_on("31 -n 1") == [11] and read_file_bytes("hunt") == changed
      } else {
        // One line has the prime 2, and the others have five primes each.
        counts = carry_on("31 -n 1")
        expect counts == [10, 11] or counts == [6, 11]
        expect carry_on("31 -n 1") == [11]
      }
    }
  })
}

// Standard error may fail too. The program still sees that, and the test sees what it tried to say.
type LogsLostErrors {}

LogsLostErrors is Stderr {
  fn write(self, bytes: [u8]) -> Stderr.write {
    outcome = Stderr.write(bytes)
    if outcome is :failed(_) { Log.line("lost {bytes.utf8_lossy()}") }
    outcome
  }
}

test "whatever fails, work that was reported as done isn't lost" with scenarios {
  set_time_limit(120s)
  scenarios.run(() => with Stderr = LogsLostErrors {} { main() }, autostart: false, () => {
    if each(false, true) { _ = carry_on("7100 --from 7050 --all") }

    arguments = "7200 --from 7000 --all"
    stopped = simulate(except: [:power_loss], () => run_command("{arguments} -s hunt -p"))

    // The simulation kills with SIGKILL or SIGTERM.
    if stopped.exit_code != 137 and stopped.exit_code != 143 {
      expect stopped.exit_code == 0
        or (stopped.exit_code == 3 and stopped.stderr.contains("wilson: hunt: "))

      // The last look at FILE comes after the table, and the disk may fail then too.
      if stopped.exit_code == 0 or stopped.stdout != "" {
        expect stopped.stdout == run_command(arguments).stdout and carry_on(arguments) == [19]
      }
    }

    expect carry_on(arguments)[0] >= (counts_in(stopped.stderr).last() else 0)
  })
}

test "whatever fails in a run with other options, the work of both is kept" with scenarios {
  set_time_limit(120s)
  with_tool(() => {
    earlier = "7100 --from 7000 --near 1000"
    _ = carry_on(earlier)
    arguments = "7200 --from 7050 {each("--near 500", "--all")}"
    stopped = simulate(except: [:power_loss], () => run_command("{arguments} -s hunt -p"))
    expect carry_on(earlier) == [9]
    expect carry_on(arguments)[0] >= (counts_in(stopped.stderr).last() else 0)
  })
}

type Change = emptied | older_copy | last_byte_cut | first_byte_changed | removed

fn Change.applied_to(self, saved: [u8], older: [u8]) -> List<u8>? {
  match self {
    :emptied => []
    :older_copy => copy older
    :last_byte_cut => copy saved[..saved.size - 1]
    :first_byte_changed => concat(["#", saved[1..]])
    :removed => none
  }
}

test "whenever FILE is changed under a run, that either stops or leaves all its work"
    with scenarios {
  set_time_limit(120s)
  with_tool(() => {
    _ = carry_on("7020 --from 7000 --all")
    older = read_file_bytes("hunt") else panic("nothing was saved")
    _ = carry_on("7050 --from 7000 --all")

    (arguments, change, operation) = ("7150 --from 7000 --all", each(Change.all), each(1..=60))
    child = start_command("{arguments} --save hunt")
    (exit_code, paused) = sim.pause_at_file_operation(
      operation,
      1m,
      () => child.wait_for_exit(2m),
      _ => {
        left = change.applied_to(read_file_bytes("hunt") else panic("FILE is missing"), older)
        if left is some(bytes) { write_file("hunt", bytes) } else { remove_file("hunt") }
        (left, child.stdout() != "")
      },
    )

    if operation == 60 { expect paused is none }  // So no operation was left out.
    (left, had_printed) = paused else return
    if exit_code == 0 {
      // Once the table is out, the run may have taken its last look.
      if not had_printed { expect carry_on(arguments) == [14] }
    } else {
      expect exit_code == 3 and child.stderr().lines().size == 1
      expect child.stderr().starts_with("wilson: hunt: ")

      // The change may have come just as a line was being added, but nothing follows that one.
      (kept, found) = (left else [], read_file_bytes("hunt") else [])
      expect found.starts_with(kept) and found[kept.size..].count(byte => byte == '\n') <= 2
    }
  })
}

test "two runs at once act like one after the other" with scenarios {
  second = each("200 -f 50 -s hunt", "200 -f 50 -n 1 -s hunt")
  with_tool(() => check_concurrent("100 -s hunt", second, busy: ["another run"]))
}
