// Saved hunts that are resumed and extended, with the same options or with others.
import server/scenarios { read_file, run_command, write_file }
import ./slow_output { primes_for }
import ./steps { SmallLimit, carry_on, check_output, hunt_to_600, with_tool }

with scenarios

test "a hunt is saved, looked into and extended" {
  with_tool(() => {
    expect run_command("600 --near 1 --save hunt") == run_command("600 --near 1")

    before = read_file("hunt")
    check_output("110 -f 3 -n 1 -s hunt")
    expect read_file("hunt") == before

    expect carry_on("10000 --near 1 --memory 4M")[0] == 109
    expect run_command("10000 --near 1 --save hunt").stdout == """
      prime     residue  quotient
          2           1         1  near miss
          3           2         1  near miss
          5          24         0  Wilson prime
         11          10         1  near miss
         13         168         0  Wilson prime
        107         106         1  near miss
        563      316968         0  Wilson prime
       1277     1629451        -1  near miss
       4931        4930         1  near miss
      Tested 1,229 primes up to 10,000: 3 Wilson primes and 6 near misses.

      """
  })
}

test "a hunt may have no prime but 2" {
  with_tool(() => { expect carry_on("2 --from 2 --near 0 --all") == [0, 1] })
}

test "saved primes between gaps count as done from the start, and are listed once" {
  with_tool(() => {
    write_file("hunt", concat([
      "%wilson-hunt 1 --near 1 a1dfe95cec2f9c9a\n\n101 109 107:1 a982face54df09c0\n\n",
      "563 569 563:0 bc8b2e007d355955\n\n211 299 b0985d4487bb3f2f\n",
    ]))

    expect carry_on("600 --near 1")[0] == 22
  })
}

test "--near may change from run to run, and going back loses nothing" {
  with_tool(() => {
    check_output("200 --near 5 --save hunt")
    check_output("200 --near 1 --save hunt")
    expect carry_on("300 --near 5")[0] == 46
    expect carry_on("600 --from 100 --near 2")[0] == 37
  })
}

test "work with --all counts for a run with any --near" {
  with_tool(() => {
    check_output("30 --all --near 0 --save hunt")
    check_output("30 --from 10 --all --near 5 --save hunt")
    expect carry_on("50")[0] == 10
  })
}

test "a run that lists more does the work again, once" {
  with_tool(() => {
    _ = carry_on("600 --near 1")
    before = read_file("hunt")
    expect carry_on("600 --near 0") == [109] and read_file("hunt") == before
    check_output("600 --near 0 --save hunt")

    // --near 1 lists every prime up to 3, and --near 20 every one up to 41.
    expect carry_on("600 --near 20") == [2, 109]
    expect carry_on("600 --all") == [13, 109]
    for options in ["", "--near 1", "--near 20", "--near 200", "--all --near 0"] {
      expect carry_on("600 {options}") == [109]
    }
  })
}

test "a hunt that an earlier build saved can change options" {
  with_tool(() => {
    write_file("hunt", hunt_to_600)
    expect carry_on("1000 --near 1")[0] == 109
  })
}

test "a record that lists more than the first line calls for counts for a run that does too" {
  with_tool(() => {
    write_file("hunt", concat([
      "%wilson-hunt 1 --near 1 a1dfe95cec2f9c9a\n\n2 2 2:1 6cdef55d2694910e\n\n",
      "3 99 3:1 5:0 11:1 13:0 f4aacfa2433c3382\n\n",
      "within:7 101 199 107:1 157:-6 16c2b445ce2337eb\n",
    ]))

    // That's 2, 3 and the 21 primes from 101 to 199.
    expect carry_on("200 --near 6")[0] == 23
  })
}

data Installment { ends: (SmallLimit, SmallLimit), near: u8, all: Bool }

fn Installment.arguments(self) -> Text {
  (a, b) = @ends
  "{max(a, b)} -f {min(a, b)} -n {@near}{if @all { " --all" } else { "" }}"
}

fn Installment.has(self, prime: Int) -> Bool {
  min(@ends.0, @ends.1) <= prime <= max(@ends.0, @ends.1)
}

// True if it tested the prime, and would list it with any quotient that the later one would.
fn Installment.settles(self, prime: Int, later: Installment) -> Bool {
  @has(prime) and every distance in 0..=prime / 2 {
    @all or distance <= @near or not (later.all or distance <= later.near)
  }
}

// Each has to start from all that the earlier ones settled, and all have to stay done.
fn check_installments(installments: [Installment]) {
  for at, next in installments {
    done = primes_for(next.arguments())
      .count(prime => installments[..at].any(earlier => earlier.settles(prime, next)))
    expect carry_on(next.arguments())[0] == done
  }

  saved = read_file("hunt")
  for earlier in installments { expect carry_on(earlier.arguments()).size == 1 }
  expect read_file("hunt") == saved
}

test "installments that overlap or leave gaps start from all that's saved" (
  ranges: [(SmallLimit, SmallLimit); 4],
  near: u8,
  all: Bool,
) {
  set_time_limit(120s)
  with_tool(() => check_installments(ranges.map(ends => Installment { ends, near, all })))
}

test "installments that each have their own options start from all that's settled" (
  installments: [Installment; 4],
) {
  set_time_limit(120s)
  with_tool(() => check_installments(installments))
}
