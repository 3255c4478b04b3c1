import sim
import tasks
import ./slow

// Up to 20, the odd primes whose quotients are within 1 of zero are 3, 5, 11 and 13.
fn restore(primes: [Int]) -> Results {
  listings = primes.map(prime => Listing.new(prime, slow.residue(prime)))
  Results.of_saved(Range.up_to(20), 1, Sieve.new(20), listings)
}

test "saved results count the primes that aren't listed too" {
  expect restore([3, 5, 11, 13]).prime_count() == 8
}

test "listings that no search would give stop the program" {
  wrong: List<List<Int>> = [[3, 11, 5], [3, 5, 5], [3, 5, 7], [3, 5, 107], [5, 11, 13]]
  primes = wrong[each(0..wrong.size)]
  sim.allow_panics(1)
  expect tasks.isolated(() => restore(primes).prime_count()) fails tasks.StopReport { .. }
}
