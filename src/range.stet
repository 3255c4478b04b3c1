// The numbers whose primes a search tests.
import ./sieve { Limit, Span, is_prime }

// Both ends are included.
pub data Range { from: Limit, limit: Limit } where from <= limit

pub fn Range.up_to(limit: Limit) -> Range { Range { from: 0, limit } }

pub spec fn Range.primes(self) -> [Int] { primes_between(@from, @limit) }

pub fn Range.has(self, number: Int) -> Bool { @from <= number <= @limit }

pub fn Range.overlap(self, other: Range) -> Range? {
  (from, limit) = (max(@from, other.from), min(@limit, other.limit))
  if from <= limit { Range { from, limit } } else { none }
}

// Returns the positions of its odd numbers.
pub fn Range.span(self) -> Span { Span { start: @from / 2, end: (@limit + 1) / 2 } }

// Montgomery and Vaughan showed that n numbers in a row have fewer than 2 n / ln n primes, which is
// under 3 n / log2 n.
pub fn Range.max_prime_count(self) -> Size {
  size = @limit - @from + 1
  by_size = if size == 1 { 1 } else { 3 * size / (u64(size).bit_width() - 1) }
  min(by_size, sieve.max_prime_count(@limit))
}

pub spec fn Range.even_primes(self) -> [Int] {
  if @from <= 2 <= @limit { [2] } else { [] }
}

spec fn primes_between(from: Int, limit: Int) -> [Int] {
  range_list(from, limit + 1).filter(number => is_prime(number))
}

pub proof fn odd_primes_follow_two(range: Range) {
  claim range.primes() == range.even_primes() + range.span().primes()
  decreases range.limit

  (from, limit) = (range.from, range.limit)
  prove primes_between(from, limit)
    == primes_between(from, limit - 1) + if is_prime(limit) { [limit] } else { [] }

  if from < limit { odd_primes_follow_two(Range { from, limit: limit - 1 }) }
}
