// wilson LIMIT
//
// Tests every prime up to the limit, and lists the Wilson primes and the near misses.
import cli
import cores
import io
import system { Stdout }
import ./hunt
import ./hunt_file { HuntFile }
import ./integers/processor
import ./memory_size { MemorySize }
import ./output
import ./plan { Budget, Plan }
import ./range { Range }
import ./results { Results }
import ./search
import ./settings { Settings }
import ./sieve { Limit }
import ./wilson { Distance }

// Searches for Wilson primes, which are the primes p whose square divides (p-1)! + 1.
data Options {
  limit: Limit,  // test every prime up to this number
  from: Limit?,  // test only the primes from N on
  memory: MemorySize = MemorySize { bytes: 1 << 30 },  // the memory budget, such as 64M
  near: Distance = 10,  // a near miss has a Wilson quotient within N of zero
  all: Bool,  // list every prime
  save: cli.File?,  // record finished work in FILE, and carry on from it
  progress: Bool,  // say how many primes are done, as the search goes
  verbose: Bool,  // say how the budget was spent
} where (from else 0) <= limit, "--from is above LIMIT"

Options is cli.Cli {
  limit as "LIMIT",
  from as "-f --from",
  memory as "-m --memory SIZE",
  near as "-n --near",
  all as "-a --all",
  save as "-s --save FILE",
  progress as "-p --progress",
  verbose as "-v --verbose"
}

fn Options.range(self) -> Range { Range { from: @from else 0, limit: @limit } }

fn Options.settings(self) -> Settings { Settings { near: @near, all: @all } }

spec fn Options.allow(self, chosen: Plan) -> Bool {
  chosen.range.from == (@from else 0)
    and chosen.range.limit == @limit
    and chosen.is_saved == (@save is not none)
    and chosen.bytes() <= @memory.bytes
}

fn main() -> u8 {
  // No work starts unless its plan is for the user's range, and fits in the user's budget.
  claim before search.run(chosen, _, _) {
    not chosen.is_saved
      and any cli.read<Options>(_, _, _, _, _) returned options { options.allow(chosen) }
  }

  claim before hunt.run(chosen, _, _) {
    chosen.is_saved
      and any cli.read<Options>(_, _, _, _, _) returned options { options.allow(chosen) }
  }

  // A budget is only refused for the user's own range, and the exit code says how the search ended.
  claim after cli.read<Options>(_, _, _, _, _) returned options {
    Budget.new(options.range(), options.memory.bytes, options.save is not none) called
  }

  claim after Budget.new(_, _, _) returned _ { search.run called or HuntFile.open called }
  claim after HuntFile.open(_, _) returned _ { hunt.run called }
  claim if Budget.new called {
    result == if run_saved failed { 3 } else if output.print called { 0 } else { 1 }
  }

  // FILE isn't touched until the budget is accepted, and then it's only added to.
  claim before io.open_to_write(_, _, _) { Budget.new returned _ }
  claim never uses files except [
    files.read,
    io.open_to_write,
    io.File.lock,
    io.File.unlock,
    io.File.add,
    io.File.sync,
  ]

  // What's printed is what the user asked for.
  claim before output.print(found, near, shows_from) {
    any cli.read<Options>(_, _, _, _, _) returned options {
      found.range == options.range()
        and near == options.near
        and shows_from == (options.from is not none)
        and found.listed_within == if options.all { Int.max_value() } else { options.near }
    }
  }

  claim (output.print called)
    == (search.run returned _ or (hunt.run returned _ and HuntFile.unlock returned _))
  claim output.print.calls.size <= 1
  claim never uses Stdout except [output.print, Stdout.flush, cli.read, cli.report]

  options = cli.read<Options>("wilson") catch e { return cli.report(e) }
  budget = Budget.new(options.range(), options.memory.bytes, options.save is not none) catch e {
    needed = MemorySize.at_least(e.needed_bytes)
    io.print_error(
      "wilson: a budget of {options.memory} is too small for this limit, which needs --memory {needed}"
    )

    return 1
  }

  chosen = budget.plan(cores.count(), processor.detect())
  if options.save is some(file) {
    run_saved(options, chosen, file.path()) catch e {
      io.print_error(match e {
        hunt_file.Refusal(why) => "wilson: {file.text()}: {why}"
        io.Error(why) => "wilson: {io.Error { ..why, path: file.text() }.unquoted()}"
      })

      return 3
    }
  } else {
    report(
      options,
      chosen,
      search.run(chosen, options.settings().listed_within(), options.progress),
    )
  }

  0
}

fn run_saved(options: Options, chosen: Plan, path: Path) {
  claim fails
    == (HuntFile.open failed or hunt.run failed or HuntFile.unlock failed or HuntFile.check failed)

  // It only succeeds if it looked at FILE once the table was out, and found no change.
  claim if succeeds {
    after output.print(_, _, _) returned _ { Stdout.flush called }
      and after Stdout.flush() returned _ { HuntFile.check returned _ }
  }

  (results, file) = hunt.run(chosen, HuntFile.open(path, options.settings()), options.progress)

  // The table's reader may be slow, and shouldn't keep other runs out.
  file.unlock()
  report(options, chosen, results)

  // The output may be going to FILE itself. If any of it is lost, the exit code is 101 anyway.
  _ = Stdout.flush()
  file.check()
}

inline fn report(options: Options, chosen: Plan, results: Results) {
  output.print(results, options.near, shows_from: options.from is not none)
  if options.verbose { print_plan(chosen) }
}

// This goes to standard error, so that standard output is the same for every budget.
fn print_plan(chosen: Plan) {
  used = chosen.bytes().with_commas()
  workers = chosen.workers.with_noun("core", "cores")
  levels = "{chosen.shape.levels} of {chosen.shape.height.with_noun("level", "levels")}"
  io.print_error("Took up to {used} bytes on {workers}, and kept {levels} in each block.")
}
