import big { Nat }
import ./samples { room }
import ./sieve { Prime }
import ./slow

// This gives the search just the workspace that it asks for.
fn residues_of(primes: [Prime]) -> List<i128> {
  factors = ProductTree.new(:factors, primes)
  squares = ProductTree.new(:squares, primes)
  var residues = List<i128>.filled(primes.size, -1)
  var work = room(work_needed(primes.size, squares.term_bits))
  find_residues(Trees { factors, squares }, edit residues, edit work)
  residues
}

expect residues_of([2, 3, 5, 7]) == [1, 2, 24, 34]

test "every shape of tree up to 150 primes agrees with the slow factorials" {
  primes = sieve.primes_up_to(863)
  expected = primes.map(prime => slow.residue(prime))
  for count in 1..=primes.size { expect residues_of(primes[..count]) == expected[..count] }
}

test "a tree that needs Barrett's and Karatsuba's methods agrees too" {
  primes = sieve.primes_up_to(8000)
  expect residues_of(primes) == primes.map(prime => slow.residue(prime))
}

// The tree doesn't need every prime, so this reaches gaps that take many pieces.
test "primes that are far apart" {
  primes: List<Prime> = [2, 3, 10_007, 10_009, 50_021]
  expect residues_of(primes) == primes.map(prime => slow.residue(prime))
}

// A square takes two limbs from 2^28 on, which is too far to reach from 2. But the tree works just
// as well on a run of numbers that starts later, and then leaves out the factors before it.
test "squares of two limbs" {
  first = each((1 << 28) - 500, 1 << 40, (1 << 56) - 1000)
  numbers: List<Prime> = List.filled_by(100, i => first + 9 * i)
  var product = Nat.from_u64(1)
  for index, residue in residues_of(numbers) {
    number = Nat.from_u64(u64(numbers[index]))
    expected = product.div_rem(number.mul(number)) else panic("the square is zero")
    expect "{residue}" == expected.remainder.decimal()
    for step in 0..9 {
      product = product.mul(Nat.from_u64(u64(numbers[index] + step)))
    }
  }
}

expect to_i128([5, 7, 0]) == (i128(7) << 56) + 5
