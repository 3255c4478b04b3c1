// Shares out the memory budget. A search allocates its sieve, its results and some room for each
// core that it uses, and nothing else of any size.
import ./pages
import ./room
import ./shape { Shape }
import ./sieve { Limit }

// Every prime might be listed, with its quotient.
const listing_bytes = 16

// This is for a block's span and its list of results.
const block_bytes = 64

// This covers the other small lists, and whatever the allocator rounds them up by.
const bookkeeping_bytes = 384

pub data TooSmall { needed_bytes: Int }

// A budget that's enough for its limit. It's settled before the sieve, so it goes by a bound on the
// number of primes.
pub type Budget {
  pub readonly limit: Limit,
  pub readonly bytes: Int,
  table_bytes: Size,
  min_worker_bytes: Int,
} where min_worker_bytes > 0
  claim @table_bytes + @min_worker_bytes <= @bytes
  claim @table_bytes == table_bytes(@limit) and @min_worker_bytes == worker_bytes(Shape.new(@limit))

pub data Plan { limit: Limit, shape: Shape, table_bytes: Size, workers: Int, worker_bytes: Int }

// Returns the least that a search can work in, which is on one core with every level dropped.
pub fn min_bytes(limit: Limit) -> Int { table_bytes(limit) + worker_bytes(Shape.new(limit)) }

pub fn Budget.new(limit: Limit, bytes: Int) -> Budget {
  claim fails == (bytes < min_bytes(limit))
  claim if succeeds { result.limit == limit and result.bytes == bytes }

  if bytes < min_bytes(limit) { fail TooSmall { needed_bytes: min_bytes(limit) } }
  Budget {
    limit,
    bytes,
    table_bytes: table_bytes(limit),
    min_worker_bytes: worker_bytes(Shape.new(limit)),
  }
}

// Another core gains far more than keeping levels does, so the cores come first.
pub fn Budget.plan(self, cores: Int) -> Plan {
  require cores > 0
  claim result.limit == @limit and result.bytes() <= @bytes
  claim 1 <= result.workers <= cores
  claim result.table_bytes == table_bytes(@limit)
    and result.worker_bytes == worker_bytes(result.shape)

  lean = Shape.new(@limit)
  available = @bytes - @table_bytes
  block_count = lean.max_block_count(sieve.max_prime_count(@limit))
  workers = min(block_count.clamp(1, cores), available / @min_worker_bytes)
  least = Plan {
    limit: @limit,
    shape: lean,
    table_bytes: @table_bytes,
    workers,
    worker_bytes: @min_worker_bytes,
  }

  for levels in reverse 1..=lean.height {
    roomy = Shape { ..lean, levels }
    if worker_bytes(roomy) <= available / workers {
      return Plan { ..least, shape: roomy, worker_bytes: worker_bytes(roomy) }
    }
  }

  least
}

pub fn Plan.bytes(self) -> Int { @table_bytes + @workers * @worker_bytes }

// Returns whether the plan has room for the results of this many primes, in this many blocks.
pub fn Plan.has_room_for(self, prime_count: Size, block_count: Size) -> Bool {
  table_bytes_for(@limit, prime_count, block_count) <= @table_bytes
}

fn table_bytes(limit: Limit) -> Size {
  count = sieve.max_prime_count(limit)
  table_bytes_for(limit, count, Shape.new(limit).max_block_count(count))
}

fn table_bytes_for(limit: Limit, prime_count: Size, block_count: Size) -> Size {
  // Each block's results are a list of their own.
  long_lists =
    Shape.new(limit).max_large_block_count(prime_count, pages.long_list_bytes / listing_bytes)
  results =
    listing_bytes * prime_count + pages.unused_bytes * long_lists + block_bytes * (block_count + 1)
  bookkeeping_bytes + sieve.table_bytes(limit) + results
}

pub fn worker_bytes(shape: Shape) -> Int {
  bookkeeping_bytes
    + room.bytes_needed(shape)
    + pages.taken_by(listing_bytes * shape.block_primes())
}
