import sim
import ./records { Record }
import ./slow

type Number = Int where 0 <= it <= 300

fn range_of(ends: (Number, Number)) -> Range {
  Range { from: min(ends.0, ends.1), limit: max(ends.0, ends.1) }
}

fn primes_in(range: Range) -> List<Prime> {
  slow.primes_up_to(range.limit).filter(prime => prime >= range.from)
}

fn Coverage.add_listed(edit self, table: Sieve, range: Range) {
  @add(table, range, primes_in(range).filter_map(prime => Listing.of(prime, 0)))
}

test "each prime is either covered once, or in one gap" (
  ends: (Number, Number),
  saved: List<(Number, Number)>,
  extra: Number,
) {
  (range, table) = (range_of(ends), Sieve.new(300))
  var covered = Coverage.new(range, primes_in(range).size)
  for work in saved { covered.add_listed(table, range_of(work)) }

  done = primes_in(range).filter(prime => saved.any(work => range_of(work).has(prime)))
  expect covered.count == done.size
  expect covered.take_listings().map(listing => listing.prime) == done.filter(prime => prime > 2)

  var left: List<Prime> = if covered.lacks(2) { [2] } else { [] }, rest = range.span()
  while covered.first_gap(table, rest, 1 + extra) is some(gap) {
    expect 1 <= table.count(gap) <= 1 + extra
    left.extend(table.primes(gap).list())
    rest.start = gap.end
  }

  expect left == primes_in(range).filter(prime => not done.has(prime))
}

test "2 and 3 are covered separately" {
  prime = each(2, 3)
  var covered = Coverage.new(Range { from: each(0, 1, 2), limit: 3 }, 2)
  covered.add_listed(Sieve.new(3), Range { from: prime, limit: prime })
  expect not covered.lacks(prime) and covered.lacks(5 - prime)
}

test "a record for each prime, twice over, takes no more than was planned" {
  (range, table) = (Range { from: 1000, limit: 9000 }, Sieve.new(9000))
  saved = slow.primes_up_to(10_000).reversed().map(prime => {
    listing = Listing.of(prime, 0) else panic("any quotient may be 0")
    Record { range: Range { from: prime, limit: prime }, listed_within: 0, listings: [listing] }
  })

  count = table.count(range.span())
  var listed = 0
  taken = sim.bytes_allocated(() => {
    var covered = Coverage.new(range, count)
    for _ in 0..2 {
      for record in saved { covered.add(table, record.range, record.listings) }
    }

    listed = covered.take_listings().size
  })

  expect listed == count and taken <= 16 * count + bytes_needed(range, 16 * count)
}
