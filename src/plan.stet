// Shares out the memory budget. A search allocates its sieve, its results, one workspace and the
// levels that it keeps, and nothing else of any size.
import ./product_tree { Levels, TermBits }
import ./remainder_tree
import ./sieve { Limit }

const limb_bytes = 8
const bytes_per_prime = 8 + 16  // This is for the prime and its residue.

// This covers the lists of levels, and whatever the allocator rounds small lists up by.
const bookkeeping_bytes = 4096

// Nodes with fewer limbs than this are too cheap to be worth keeping.
const min_kept_room = 24

// This many times the least workspace is enough for both children of each node to run at once. That
// gains more than keeping levels does, so it comes first.
const parallel_work_factor = 3

pub data TooSmall { needed_bytes: Int }

// A budget that's enough for its limit. It's settled before the sieve, so it goes by a bound on the
// number of primes.
pub type Budget {
  pub readonly limit: Limit,
  pub readonly bytes: Int,
  table_bytes: Int,
  min_work_size: Int,
} where table_bytes >= 0, min_work_size >= 0
  claim @table_bytes + limb_bytes * @min_work_size <= @bytes

pub data Plan { table_bytes: Int, work_size: Int, factors: Levels, squares: Levels }

// Returns the least that a search can work in, which is with every level dropped.
pub fn min_bytes(limit: Limit) -> Int { table_bytes(limit) + limb_bytes * min_work_size(limit) }

pub fn Budget.new(limit: Limit, bytes: Int) -> Budget {
  claim fails == (bytes < min_bytes(limit))
  claim if succeeds { result.limit == limit and result.bytes == bytes }

  if bytes < min_bytes(limit) { fail TooSmall { needed_bytes: min_bytes(limit) } }
  Budget { limit, bytes, table_bytes: table_bytes(limit), min_work_size: min_work_size(limit) }
}

// Decides which levels to keep, now that the primes have been counted. The highest levels cost the
// most to recompute, so both trees keep theirs from the top down, in step. A level of squares is
// much the smaller, so more of those may fit in what's left.
pub fn Budget.plan(self, prime_count: Size) -> Plan {
  claim result.bytes() <= @bytes

  bits = term_bits(@limit)
  top_room = product_tree.room_for(prime_count, bits)
  useful = u64(top_room / min_kept_room).bit_width()
  factor_depth = top_factor_depth(@limit, top_room)
  factor_size = product_tree.level_size(@limit, bits, factor_depth + useful - 1)
  square_size = product_tree.level_size(2 * prime_count, bits, useful)

  available = (@bytes - @table_bytes) / limb_bytes
  work_size = min(available, parallel_work_factor * @min_work_size)
  spare = available - work_size
  factor_count = min(useful, spare / (factor_size + square_size))
  square_count = min(useful, (spare - factor_count * factor_size) / square_size)
  Plan {
    table_bytes: @table_bytes,
    work_size,
    factors: Levels { top_depth: factor_depth, count: factor_count, size: factor_size },
    squares: Levels { top_depth: 1, count: square_count, size: square_size },
  }
}

pub fn Plan.bytes(self) -> Int {
  kept = @factors.count * @factors.size + @squares.count * @squares.size
  @table_bytes + limb_bytes * (@work_size + kept)
}

// Returns the depth of the largest factor nodes that the remainder tree can take as single pieces.
// Primes thin out, so the widest nodes are a little above the average.
fn top_factor_depth(limit: Limit, top_room: Int) -> Size {
  var depth = 1
  while product_tree.room_for((limit + limit / 8) >> depth, term_bits(limit))
      > remainder_tree.max_piece_size(top_room) {
    depth += 1
  }

  depth
}

fn table_bytes(limit: Limit) -> Int {
  bookkeeping_bytes + sieve.table_bytes(limit) + bytes_per_prime * sieve.max_prime_count(limit)
}

fn min_work_size(limit: Limit) -> Int {
  remainder_tree.work_needed(sieve.max_prime_count(limit), term_bits(limit))
}

fn term_bits(limit: Limit) -> TermBits { u64(max(limit, 1)).bit_width() }
