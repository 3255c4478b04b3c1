// The sieve of Eratosthenes, with a bit for each odd number.
//
// The position of an odd number p is (p - 1) / 2. That's also the factorial that the search works
// out for it, so the search goes by positions throughout.
import masks

// No machine has the memory for a search that comes near this.
const max_limit = (1 << 56) - 1

pub type Limit = Int where 0 <= it <= max_limit
pub type Prime = Int where 2 <= it <= max_limit

// A segment of this many words stays in the nearest cache while it's sieved.
const segment_words = 4096

// The positions from `start` up to `end`, which isn't included.
pub data Span { start: Size, end: Size }

pub type Sieve { words: List<u64>, pub readonly span: Span }

pub fn Sieve.new(limit: Limit) -> Sieve {
  var words = List.filled(word_count(limit), u64.max_value())
  words[0] -= 1  // The number 1 isn't a prime.
  if limit >= 9 {
    small = Sieve.new(limit.isqrt())
    words.parallel_chunks(segment_words, (first, edit segment) => {
      small.each_prime(small.span, prime => cross_out(edit segment, 64 * first, prime))
    })
  }

  Sieve { words, span: Span { start: 0, end: (limit + 1) / 2 } }
}

// This counts the smaller sieves that it's made with.
pub fn table_bytes(limit: Limit) -> Size {
  8 * (word_count(limit) + 2 * word_count(limit.isqrt())) + 24
}

// Lets memory be planned before any is taken. Rosser and Schoenfeld showed that there are fewer
// than 1.25506 x / ln x primes up to x, which is under 11/6 x / log2 x.
pub fn max_prime_count(limit: Limit) -> Size {
  if limit < 2 { return 0 }
  11 * limit / (6 * (u64(limit).bit_width() - 1))
}

// Returns the positions of the odd numbers that are above `low`, and no higher than `high`.
pub inline fn between(low: Size, high: Size) -> Span {
  Span { start: (low + 1) / 2, end: (high + 1) / 2 }
}

pub inline fn Sieve.each_prime(self, span: Span, use: fn(Prime)) {
  @each_word(span, (first, word) => {
    var rest = word
    while rest != 0 {
      use(2 * (first + rest.trailing_zeros()) + 1)
      rest = masks.clear_first_set_bit(rest)
    }
  })
}

pub fn Sieve.count(self, span: Span) -> Size {
  var count = 0
  @each_word(span, (_, word) => { count += word.count_ones() })
  count
}

// Returns the position of the prime that comes after this many others from `start`, or else the
// sieve's end.
pub fn Sieve.skip(self, start: Size, count: Size) -> Size {
  var left = count
  for index in start / 64..@words.size {
    var word = if index == start / 64 { @words[index] & bits_from(start) } else { @words[index] }
    if left < word.count_ones() {
      for _ in 0..left { word = masks.clear_first_set_bit(word) }
      return min(64 * index + word.trailing_zeros(), @span.end)
    }

    left -= word.count_ones()
  }

  @span.end
}

// Calls `use` with each word's first position, and those of its bits that are in the span.
inline fn Sieve.each_word(self, span: Span, use: fn(Size, u64)) {
  require span.end <= @span.end

  if span.start >= span.end { return }

  var mask = bits_from(span.start)
  for index in span.start / 64..=span.end / 64 {
    if index == span.end / 64 { mask &= ~bits_from(span.end) }
    use(64 * index, @words[index] & mask)
    mask = u64.max_value()
  }
}

inline fn bits_from(position: Size) -> u64 { u64.max_value() <<% (position % 64) }

fn word_count(limit: Limit) -> Size { (limit + 1) / 128 + 1 }

// Clears the prime's odd multiples from its square on, in a segment that starts at this position.
fn cross_out(edit segment: [u64], start: Size, prime: Prime) {
  square = prime * prime / 2
  first = if square >= start { square - start } else { (square - start).floor_mod(prime) }
  for at in first..64 * segment.size by prime { segment[at / 64] &= ~(u64(1) << (at % 64)) }
}
