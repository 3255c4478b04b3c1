// What the scenes share. A scene runs the real main on a simulated machine.
import server/scenarios { CommandResult, run_command }
import /src/main
import ./slow_output { primes_for, table_for }

pub fn with_tool(scene: fn()) { scenarios.run(main.main, autostart: false, scene) }

pub type SmallLimit = Int where 0 <= it <= 700

// An earlier build saved this, for `600`.
pub const hunt_to_600: Text =
  "%wilson-hunt 1 --near 10 2e72da211a34cf28\n\n2 2 2:1 8378b5af4afc6020\n\n"
    + "3 599 3:1 5:0 7:-2 11:1 13:0 17:5 19:2 23:8 37:7 47:6 61:-5 71:-2 79:-6 107:1 157:-6 "
    + "281:-4 349:8 421:7 523:10 563:0 c7af0caec02ca07f\n"

// Checks that a run prints what the slow factorials give, and nothing else.
pub fn check_output(arguments: Str) {
  expect run_command(arguments) == CommandResult { stdout: table_for(arguments) }
}

// Runs an installment of the hunt in the file "hunt", and returns the counts in its progress. It
// has to print what a fresh search does, and what the slow factorials give.
pub fn carry_on(arguments: Str) -> List<Int> {
  result = run_command("{arguments} --save hunt --progress")
  (counts, total) = (counts_in(result.stderr), primes_for(arguments).size)
  lines =
    counts.map(count => "Done {count.with_commas()} of {total.with_noun("prime", "primes")}.\n")
  expect result == CommandResult { stdout: table_for(arguments), stderr: lines.join("") }
  expect result.stdout == run_command(arguments).stdout and counts.last() == total
  expect every i in 1..counts.size { counts[i - 1] < counts[i] }
  counts
}

// Returns how many primes each line of progress says are done.
pub fn counts_in(stderr: Str) -> List<Int> {
  stderr.lines()
    .filter_map(line => (try line.strip_prefix("Done ")).cut(' ').0.replace(",", "").to_int())
}
