import ./samples { room }
import ./sieve { Prime }
import ./slow

// This gives the search just the workspace that it asks for.
fn residues_of(primes: [Prime]) -> List<i128> {
  factors = ProductTree.new(:factors, primes)
  squares = ProductTree.new(:squares, primes)
  var residues = List<i128>.filled(primes.size, -1)
  var work = room(work_needed(primes.size, squares.term_bits))
  find_residues(Trees { factors, squares }, edit residues, edit work)
  residues
}

expect residues_of([2, 3, 5, 7]) == [1, 2, 24, 34]

test "every shape of tree up to 150 primes agrees with the slow factorials" {
  primes = sieve.primes_up_to(863)
  expected = primes.map(prime => slow.residue(prime))
  for count in 1..=primes.size { expect residues_of(primes[..count]) == expected[..count] }
}

test "a tree that needs Barrett's and Karatsuba's methods agrees too" {
  primes = sieve.primes_up_to(8000)
  expect residues_of(primes) == primes.map(prime => slow.residue(prime))
}

// The tree doesn't need every prime, so this reaches gaps that take many pieces.
test "primes that are far apart" {
  primes: List<Prime> = [2, 3, 10_007, 10_009, 50_021]
  expect residues_of(primes) == primes.map(prime => slow.residue(prime))
}

expect to_i128([5, 7, 0]) == (i128(7) << 56) + 5
