// What a search should print, by the spec and the slow factorials, with nothing of the program's.
import /src/slow

// Returns the primes that this command line asks for.
pub fn primes_for(arguments: Str) -> List<Int> {
  from = number_after(arguments, ["--from", "-f"]) else 0
  slow.primes_up_to(limit_of(arguments)).filter(prime => prime >= from).map(prime => Int(prime))
}

// Returns all that this command line should print to standard output.
pub fn table_for(arguments: Str) -> Text {
  (limit, primes) = (limit_of(arguments), primes_for(arguments))
  near = number_after(arguments, ["--near", "-n"]) else 10
  var text = row(limit, "prime", "residue", "quotient") + "\n", finds = 0, near_misses = 0
  for prime in primes {
    residue = slow.residue(prime)
    multiple = Int((residue + 1) / prime) % prime
    quotient = if multiple <= prime - multiple { multiple } else { multiple - prime }
    numbers = row(limit, "{prime}", "{residue}", "{quotient}")
    if quotient == 0 {
      text.add("{numbers}  Wilson prime\n")
      finds += 1
    } else if quotient.abs() <= near {
      text.add("{numbers}  near miss\n")
      near_misses += 1
    } else if arguments.words().has("--all") {
      text.add("{numbers}\n")
    }
  }

  tested = primes.size.with_noun("prime", "primes")
  found = finds.with_noun("Wilson prime", "Wilson primes")
  missed = near_misses.with_noun("near miss", "near misses")
  from = number_after(arguments, ["--from", "-f"])
  start = if from is some(number) { "from {number.with_commas()}" } else { "up" }
  "{text}Tested {tested} {start} to {limit.with_commas()}: {found} and {missed}.\n"
}

// Each column is as wide as its title, or as any number that the limit's digits allow.
fn row(limit: Int, prime: Str, residue: Str, quotient: Str) -> Text {
  digits = "{limit}".size
  prime.pad_start(max(5, digits))
    + residue.pad_start(2 + max(7, 2 * digits))
    + quotient.pad_start(2 + max(8, digits + 1))
}

fn limit_of(arguments: Str) -> Int {
  arguments.cut(' ').0.to_int() else panic("the limit has to come first")
}

fn number_after(arguments: Str, names: [Str]) -> Int? {
  words = arguments.words().list()
  words[1 + try words.find_where(word => names.has(word))].to_int()
}
