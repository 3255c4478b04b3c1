// Searches without --save, and the command line.
import server/scenarios { CommandResult, run_command }
import /src/slow
import /src/wilson { Distance }
import ./slow_output { table_for }
import ./steps { SmallLimit, check_output, with_tool }

with scenarios

test "5, 13 and 563 turn up" {
  with_tool(() => {
    expect run_command("600 --near 0") == CommandResult {
      stdout: """
        prime  residue  quotient
            5       24         0  Wilson prime
           13      168         0  Wilson prime
          563   316968         0  Wilson prime
        Tested 109 primes up to 600: 3 Wilson primes and 0 near misses.

        """,
    }
  })
}

test "the residues' column widens with the limit" {
  with_tool(() => {
    expect run_command("1300 --from 500 --near 1").stdout == """
      prime   residue  quotient
        563    316968         0  Wilson prime
       1277   1629451        -1  near miss
      Tested 116 primes from 500 to 1,300: 1 Wilson prime and 1 near miss.

      """
  })
}

test "near misses are listed on both sides of zero, and --all adds the rest" {
  with_tool(() => {
    expect run_command("19 -n 2").stdout == """
      prime  residue  quotient
          2        1         1  near miss
          3        2         1  near miss
          5       24         0  Wilson prime
          7       34        -2  near miss
         11       10         1  near miss
         13      168         0  Wilson prime
         19       37         2  near miss
      Tested 8 primes up to 19: 2 Wilson primes and 5 near misses.

      """
    expect run_command("19 -n 2 --all").stdout.contains("\n   17       84         5\n")
  })
}

test "the residues that are printed are those of the slow factorials" {
  with_tool(() => {
    lines = run_command("1000 --all").stdout.lines().map(line => "{line}")
    expect lines.size == 168 + 2
    for index, prime in slow.primes_up_to(1000) {
      cells = lines[index + 1].words().list()
      expect cells[0] == "{prime}"
      expect cells[1] == "{slow.residue(prime)}"
    }
  })
}

test "a limit may have no primes under it, or be the only one" {
  with_tool(() => {
    expect run_command("0").stdout.contains("Tested 0 primes up to 0: 0 Wilson primes and 0 near")
    expect run_command("1").stdout.contains("Tested 0 primes up to 1:")
    expect run_command("2").stdout.contains("Tested 1 prime up to 2: 0 Wilson primes and 1 near")
  })
}

test "--from tests a range, with both of its ends" {
  with_tool(() => {
    expect run_command("577 --from 563 --all") == CommandResult {
      stdout: """
        prime  residue  quotient
          563   316968         0  Wilson prime
          569   187200      -240
          571   237535      -155
          577   248686      -146
        Tested 4 primes from 563 to 577: 1 Wilson prime and 0 near misses.

        """,
    }

    expect run_command("1000 -f 0").stdout.contains("Tested 168 primes from 0 to 1,000:")
    expect run_command("1000 -f 1000").stdout.contains("Tested 0 primes from 1,000 to 1,000:")
    for from in ["101", "-1", "many"] {
      result = run_command("100 --from {from}")
      expect result.exit_code == 2 and result.stdout == "" and result.stderr.contains("--from")
    }
  })
}

test "any options print what the slow factorials give" (
  limit: SmallLimit,
  start: SmallLimit,
  near: Distance,
  all: Bool,
) {
  with_tool(() => {
    arguments = "{limit} --near {near}{if all { " --all" } else { "" }}"
    check_output(arguments)
    check_output("{arguments} --from {start % (limit + 1)}")
  })
}

test "--progress counts the range's primes, piece by piece" {
  with_tool(() => {
    expect run_command("600 --progress") == CommandResult {
      stdout: run_command("600").stdout,
      stderr: "Done 0 of 109 primes.\nDone 1 of 109 primes.\nDone 109 of 109 primes.\n",
    }

    expect run_command("577 -f 563 -p").stderr == "Done 0 of 4 primes.\nDone 4 of 4 primes.\n"
    expect run_command("28 -f 24 -p")
      == CommandResult { stdout: table_for("28 -f 24"), stderr: "Done 0 of 0 primes.\n" }

    // The 1,228 odd primes make 26 blocks of up to 48.
    shown = run_command("10000 -p").stderr
    expect shown.lines().size == 2 + 26 and shown.ends_with("\nDone 1,229 of 1,229 primes.\n")
  })
}

test "a bad command line is refused" {
  with_tool(() => {
    for arguments in ["", "many", "-5", "100 --near -1", "100 -m lots", "72057594037927936"] {
      result = run_command(arguments)
      expect result.exit_code == 2 and result.stdout == "" and result.stderr != ""
    }
  })
}
