// How a search is cut into blocks and leaves.
//
// The top levels of one tree over all the primes would cost the most, and would have to be done one
// after another. So they're always dropped, which leaves a row of blocks that share nothing.
import ./factors
import ./integers/division { inverse_size }
import ./integers/lanes { lane_count }
import ./integers/limbs
import ./range { Range }
import ./recipe
import ./sieve { Sieve, Span }
import ./square_tree

// These were chosen by timing. A block has at most a 32nd of the primes, and a leaf at most 512.
const min_block_count = 32
const max_leaf_primes = 512

// A root costs less when its factorial is shorter, so early blocks are quicker if they're smaller.
// Each is no larger than this fraction of the primes before it.
const block_fraction = 6

// A piece of the factors needs room for a couple of words.
const min_piece_size = 8

pub data Shape {
  leaf_primes: Size,  // The most primes in a leaf.
  height: Size,       // The most levels below the root of a block.
  has_trees: Bool,    // This is false if all the primes up to the limit fit in a leaf.
  prime_bits: Size,
  small_prime_count: Size,
  levels: Size = 0,  // How many levels of each tree are kept at a time.
}

// Returns the shape that keeps no levels.
pub fn Shape.new(range: Range) -> Shape {
  (limit, count) = (range.limit, range.max_prime_count())
  has_trees = sieve.max_prime_count(limit) > recipe.max_primes
  block_primes = count.ceil_div(min_block_count)
  height = square_tree.height_for(block_primes, max_leaf_primes)
  leaf_primes = if has_trees { block_primes.ceil_div(1 << height) } else { max(count, 1) }
  Shape {
    leaf_primes: leaf_primes.round_up(lane_count),
    height,
    has_trees,
    prime_bits: u64(limit).bit_width(),
    small_prime_count: sieve.max_prime_count(factors.small_bound((limit + 1) / 2)),
  }
}

pub fn Shape.block_primes(self) -> Size {
  claim result >= @leaf_primes

  @leaf_primes << @height
}

// Cuts a span's primes into blocks.
pub fn Shape.blocks(self, table: Sieve, whole: Span, prime_count: Size) -> List<Span> {
  proved require prime_count == whole.primes().size

  // They join up, from the whole span's start to its end, and none has more primes than was
  // planned.
  claim every i in 0..result.size {
    result[i].start == if i == 0 { whole.start } else { result[i - 1].end }
  }

  claim if result.last() is some(last) { last.end == whole.end } else { prime_count == 0 }
  claim every span in result { span.primes().size <= @block_primes() }

  below = sieve.max_prime_count(2 * whole.start)
  var spans = List<Span>(), start = whole.start, before = 0
  spans.reserve(@max_block_count(prime_count))
  while before < prime_count {
    invariant start == if spans.last() is some(last) { last.end } else { whole.start }
    invariant if spans.is_empty() {
      before == 0
    } else {
      before < prime_count or start == whole.end
    }

    invariant sieve.primes_at(whole.start, start).size == min(before, prime_count)

    var count = @leaf_primes
    while 2 * count <= min(@block_primes(), (below + before) / block_fraction) {
      invariant 0 <= count <= @block_primes()

      count *= 2
    }

    end = table.skip(Span { ..whole, start }, count)
    proof sieve.primes_join(whole.start, start, end)
    proof sieve.primes_join(whole.start, start, whole.end)
    spans.push(Span { start, end })
    (start, before) = (end, before + count)
  }

  spans
}

// Each size of block but the largest is used until there are enough primes behind it for the next.
pub fn Shape.max_block_count(self, prime_count: Size) -> Size {
  prime_count.ceil_div(@block_primes()) + 2 * block_fraction * @height
}

// Returns the most blocks that have at least `least` primes each. Each size is half of the next.
pub fn Shape.max_large_block_count(self, prime_count: Size, least: Size) -> Size {
  require least > 0

  sizes = u64(@block_primes() / least).bit_width()
  if sizes == 0 {
    0
  } else {
    prime_count.ceil_div(@block_primes()) + 2 * block_fraction * (sizes - 1)
  }
}

// A node's remainder is divided by its children's squares, so one level of those is always kept.
pub fn Shape.square_levels(self) -> Size { max(1, @levels) }

// Returns the room for a leaf's factors. There are about 0.35 * prime_bits of them for each prime,
// and their large primes average under prime_bits / 2 bits. A leaf that has more is recomputed.
pub fn Shape.leaf_factor_room(self) -> Size {
  bits_per_prime = @prime_bits * min(@prime_bits, 32) * 3 / 16
  piece_size(limbs.room_for(@leaf_primes * bits_per_prime))
}

// Returns the size of the longest number that the arithmetic has to multiply.
pub fn Shape.operand_size(self) -> Size {
  if not @has_trees { return 0 }

  longest = piece_size(inverse_size(square_tree.room(@block_primes(), @prime_bits)))
  if @height == 0 { longest } else { max(longest, @leaf_factor_room()) }
}

// Factors are multiplied into a remainder in pieces of this size.
pub inline fn piece_size(remainder_size: Size) -> Size { max(min_piece_size, remainder_size) }
