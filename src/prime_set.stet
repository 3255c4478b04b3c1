// A set of a range's primes, with a bit for each odd number and one for 2. So its size is the same
// however many gaps it has.
import ./pages
import ./range { Range }
import ./sieve { Prime }

pub type PrimeSet { start: Size, words: List<u64> }

pub fn PrimeSet.new(range: Range) -> PrimeSet {
  PrimeSet { start: range.span().start, words: List.filled(word_count(range), 0) }
}

pub fn bytes_needed(range: Range) -> Size { pages.taken_by(8 * word_count(range)) }

pub fn PrimeSet.has(self, prime: Prime) -> Bool {
  at = @place(prime)
  (@words[at / 64] >> (at % 64)) & 1 == 1
}

pub fn PrimeSet.add(edit self, prime: Prime) {
  at = @place(prime)
  @words[at / 64] |= u64(1) << (at % 64)
}

// Rounding up keeps 2 and 3 apart.
fn PrimeSet.place(self, prime: Prime) -> Size { prime.ceil_div(2) - @start }

fn word_count(range: Range) -> Size { (range.span().end - range.span().start) / 64 + 1 }
