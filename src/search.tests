import sim
import ./slow

test "every choice of levels gives the slow factorials' residues" {
  expected = sieve.primes_up_to(4000).map(prime => slow.residue(prime))
  var seen = Set<(Size, Size)>()
  for extra in 0..150_000 by 100 {
    budget = Budget.new(4000, plan.min_bytes(4000) + extra)
    chosen = budget.plan(expected.size)
    if seen.has((chosen.factors.count, chosen.squares.count)) { continue }
    seen.add((chosen.factors.count, chosen.squares.count))
    expect run(budget).residues == expected
  }

  expect seen.has((0, 0)) and seen.has((0, 3)) and seen.has((1, 1)) and seen.has((3, 3))
}

type SmallLimit = Int where 0 <= it <= 2500

test "any limit and budget give the slow factorials' residues" (limit: SmallLimit, extra: u16) {
  results = run(Budget.new(limit, plan.min_bytes(limit) + extra))
  expect results.primes == sieve.primes_up_to(limit)
  expect results.residues == results.primes.map(prime => slow.residue(prime))
}

// This counts memory that's freed again too, so it's stricter than the budget.
test "a search allocates no more than its budget" {
  limit = each(0, 2, 100, 3000, 10_000)
  budget = Budget.new(limit, plan.min_bytes(limit) + each(0, 30_000, 300_000))
  expect sim.bytes_allocated(() => { _ = run(budget) }) <= budget.bytes
}
