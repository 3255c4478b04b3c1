// The sieve of Eratosthenes, with a bit for each odd number.
//
// The position of an odd number p is (p - 1) / 2. That's also the factorial that the search works
// out for it, so the search goes by positions throughout.
part proofs/sieve

import masks
import ./pages

// No machine has the memory for a search that comes near this.
const max_limit = (1 << 56) - 1

pub type Limit = Int where 0 <= it <= max_limit
pub type Prime = Int where 2 <= it <= max_limit

// A segment of this many words stays in the nearest cache while it's sieved.
const segment_words = 4096

// The positions from `start` up to `end`, which isn't included.
pub data Span { start: Size, end: Size } where start <= end

pub spec fn is_prime(number: Int) -> Bool {
  opaque
  number >= 2 and every divisor in 2..number { number % divisor != 0 }
}

// Lists the primes whose positions are from `start` up to `end`, in order.
pub spec fn primes_at(start: Int, end: Int) -> [Int] {
  decreases end - start

  if end <= start { return [] }
  primes_at(start, end - 1) + if is_prime(2 * end - 1) { [2 * end - 1] } else { [] }
}

pub spec fn Span.primes(self) -> [Int] { primes_at(@start, @end) }

pub type Sieve { words: List<u64>, pub readonly span: Span }
  claim @span.start == 0 and @span.end < 64 * @words.size
  claim every at in 0..@span.end { is_set(@words, at) == is_prime(2 * at + 1) }

pub fn Sieve.new(limit: Limit) -> Sieve {
  claim result.span.end == (limit + 1) / 2

  var words = List.filled(word_count(limit), u64.max_value())
  words[0] -= 1  // The number 1 isn't a prime.
  if limit >= 9 {
    small = Sieve.new(limit.isqrt())
    spec blank = words
    words.parallel_chunks(segment_words, (first, edit segment) => {
      invariant every i in first..words.size { words[i] == blank[i] }
      invariant every i in 0..min(first, words.size) {
        is_sieved(words[i], blank[i], 64 * i, small.span.primes())
      }

      sieve_segment(edit segment, 64 * first, small)
    })

    prove every at in 0..(limit + 1) / 2 { is_set(words, at) == is_prime(2 * at + 1) } by {
      composites_are_crossed(at, limit.isqrt())
    }
  }

  Sieve { words, span: Span { start: 0, end: (limit + 1) / 2 } }
}

// This counts the smaller sieves that it's made with.
pub fn table_bytes(limit: Limit) -> Size {
  pages.taken_by(8 * word_count(limit)) + pages.taken_by(16 * word_count(limit.isqrt())) + 24
}

// Lets memory be planned before any is taken. Rosser and Schoenfeld showed that there are fewer
// than 1.25506 x / ln x primes up to x, which is under 11/6 x / log2 x.
pub fn max_prime_count(limit: Limit) -> Size {
  if limit < 2 { return 0 }
  11 * limit / (6 * (u64(limit).bit_width() - 1))
}

// Returns the positions of the odd numbers that are above `low`, and no higher than `high`.
pub inline fn between(low: Size, high: Size) -> Span {
  Span { start: (min(low, high) + 1) / 2, end: (high + 1) / 2 }
}

// Goes through a span's primes. `rest` has the bits that are left of the word at `index`.
pub type Primes { table: read Sieve, end: Size, index: Size, rest: u64, from: ProofOnly<Int> }
  claim @end <= @table.span.end and @index < @table.words.size
  claim 64 * @index <= @from <= 64 * @index + 64
  claim every k in 0..64 {
    has_bit(@rest, k) == (64 * @index + k >= @from and has_bit(@table.words[@index], k))
  }

pub spec fn Primes.remaining(self) -> [Int] { primes_at(@from, @end) }

pub inline fn Sieve.primes(self, span: Span) -> Primes {
  require span.end <= @span.end
  claim result.remaining() == span.primes()

  index = span.start / 64
  rest = @words[index] & bits_from(span.start)
  Primes { table: self, end: span.end, index, rest, from: proof_only(span.start) }
}

pub Primes is Iterator {
  inline fn next(edit self) -> Prime? {
    claim match result {
      some(prime) => (old self).remaining() == [Int(prime)] + @remaining()
      none => (old self).remaining().is_empty()
    }

    spec start = @from
    while @rest == 0 {
      invariant start <= @from and every at in start..min(@from, @end) { not is_prime(2 * at + 1) }

      prove every at in @from..min(64 * @index + 64, @end) {
        not has_bit(@rest, at % 64) and not is_prime(2 * at + 1)
      }

      if 64 * (@index + 1) >= @end {
        proof no_primes(start, @end)
        return none
      }

      @index += 1
      @rest = @table.words[@index]
      @from = proof_only(64 * @index)
    }

    position = 64 * @index + masks.first_set_bit(@rest)
    prove every at in @from..min(position, @end) {
      not has_bit(@rest, at % 64) and not is_prime(2 * at + 1)
    }

    proof no_primes(start, min(position, @end))
    if position >= @end { return none }

    prove is_prime(2 * position + 1)
    proof primes_join(start, position + 1, @end)
    @rest = masks.clear_first_set_bit(@rest)
    @from = proof_only(position + 1)
    2 * position + 1
  }
}

pub fn Sieve.count(self, span: Span) -> Size {
  claim result == span.primes().size

  @primes(span).count()
}

// Returns the position of the prime that comes after this many others in the span, or else its end.
pub fn Sieve.skip(self, span: Span, count: Size) -> Size {
  claim span.start <= result <= span.end
  claim if count >= span.primes().size { result == span.end }
  claim primes_at(span.start, result).size == min(count, span.primes().size)

  proof if count < span.primes().size { place_of_prime(span.start, span.end, count) }
  if @primes(span).get(count) is some(prime) { prime / 2 } else { span.end }
}

spec fn is_set(words: [u64], at: Int) -> Bool {
  0 <= at < 64 * words.size and has_bit(words[at / 64], at % 64)
}

inline fn bits_from(position: Size) -> u64 { u64.max_value() <<% (position % 64) }

fn word_count(limit: Limit) -> Size { (limit + 1) / 128 + 1 }

fn sieve_segment(edit segment: [u64], start: Size, small: Sieve) {
  claim every i, word in segment {
    is_sieved(word, (old segment)[i], start + 64 * i, small.span.primes())
  }

  spec all = small.span.primes()
  for prime in small.primes(small.span) {
    invariant every at in 0..64 * segment.size {
      (is_set(segment, at) and not is_crossed(start + at, _rest.remaining()))
        == (is_set(old segment, at) and not is_crossed(start + at, all))
    }

    cross_out(edit segment, start, prime)
  }
}

// Clears the prime's odd multiples from its square on, in a segment that starts at this position.
fn cross_out(edit segment: [u64], start: Size, prime: Prime) {
  claim every at in 0..64 * segment.size {
    is_set(segment, at) == (is_set(old segment, at) and not crosses(prime, start + at))
  }

  square = prime * prime / 2
  var next = if square >= start { square - start } else { (square - start).floor_mod(prime) }
  while next < 64 * segment.size {
    invariant every at in 0..64 * segment.size {
      is_set(segment, at)
        == (is_set(old segment, at) and not (at < next and crosses(prime, start + at)))
    }

    clear(edit segment, next)
    proof next_crossing(prime, start + next)
    next += prime
  }
}

inline fn clear(edit words: [u64], position: Size) {
  claim every at in 0..64 * words.size {
    is_set(words, at) == (is_set(old words, at) and at != position)
  }

  words[position / 64] &= ~(u64(1) << (position % 64))
}
