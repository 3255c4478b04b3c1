// wilson LIMIT
//
// Tests every prime up to the limit, and lists the Wilson primes and the near misses.
import cli
import cores
import io
import ./memory_size { MemorySize }
import ./plan { Budget, Plan }
import ./results { Results }
import ./search
import ./sieve { Limit }
import ./wilson { Distance }

// Searches for Wilson primes, which are the primes p whose square divides (p-1)! + 1.
data Options {
  limit: Limit,  // test every prime up to this number
  memory: MemorySize = MemorySize { bytes: 1 << 30 },  // the memory budget, such as 64M
  near: Distance = 10,  // a near miss has a Wilson quotient within N of zero
  all: Bool,  // list every prime
  verbose: Bool,  // say how the budget was spent
}

Options is cli.Cli {
  limit as "LIMIT",
  memory as "-m --memory SIZE",
  near as "-n --near",
  all as "-a --all",
  verbose as "-v --verbose"
}

fn main() -> u8 {
  options = cli.read<Options>("wilson") catch e { return cli.report(e) }
  budget = Budget.new(options.limit, options.memory.bytes) catch e {
    needed = MemorySize.at_least(e.needed_bytes)
    io.print_error(
      "wilson: a budget of {options.memory} is too small for this limit, which needs --memory {needed}"
    )

    return 1
  }

  chosen = budget.plan(cores.count())
  results = search.run(chosen, if options.all { Int.max_value() } else { options.near })
  print_results(results, options)
  if options.verbose { print_plan(chosen) }
  0
}

// This goes to standard error, so that standard output is the same for every budget.
fn print_plan(chosen: Plan) {
  used = chosen.bytes().with_commas()
  workers = chosen.workers.with_noun("core", "cores")
  levels = "{chosen.shape.levels} of {chosen.shape.height.with_noun("level", "levels")}"
  io.print_error("Took up to {used} bytes on {workers}, and kept {levels} in each block.")
}

fn print_results(results: Results, options: Options) {
  digits = "{options.limit}".size
  print_row(digits, "prime", "residue", "quotient", "")
  var finds = 0, near_misses = 0
  for part in results.parts {
    for listing in part.listings {
      verdict = listing.verdict(options.near)
      match verdict {
        :wilson_prime => finds += 1
        :near_miss => near_misses += 1
        :ordinary => {}
      }

      print_row(
        digits,
        "{listing.prime}",
        "{listing.residue()}",
        "{listing.quotient}",
        verdict.label,
      )
    }
  }

  tested = results.prime_count().with_noun("prime", "primes")
  found = finds.with_noun("Wilson prime", "Wilson primes")
  missed = near_misses.with_noun("near miss", "near misses")
  Console.print("Tested {tested} up to {options.limit.with_commas()}: {found} and {missed}.")
}

// `digits` is the length of the limit, which sets how wide each column can get.
fn print_row(digits: Size, prime: Str, residue: Str, quotient: Str, label: Str) {
  cells = [
    prime.pad_start(max(digits, "prime".size)),
    residue.pad_start(max(2 * digits, "residue".size)),
    quotient.pad_start(max(digits + 1, "quotient".size)),
  ]

  Console.print("{cells.join("  ")}  {label}".trim_end())
}
