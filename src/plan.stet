// Shares out the memory budget. A search allocates its sieve, its results and some room for each
// core that it uses, and nothing else of any size.
import ./coverage
import ./hunt_file
import ./integers/processor { Fusing }
import ./pages
import ./range { Range }
import ./room
import ./shape { Shape }
import ./sieve

// Every prime might be listed, with its quotient.
const listing_bytes = 16

// This is for a block's span and its list of results.
const block_bytes = 64

// This covers the other small lists, and whatever the allocator rounds them up by.
const bookkeeping_bytes = 384

pub data TooSmall { needed_bytes: Int }

// A budget that's enough for its range. It's settled before the sieve, so it goes by a bound on the
// number of primes.
pub type Budget {
  pub readonly range: Range,
  pub readonly bytes: Int,
  pub readonly is_saved: Bool,
  table_bytes: Size,
  min_worker_bytes: Int,
} where min_worker_bytes > 0
  claim @table_bytes + @min_worker_bytes <= @bytes
  claim @table_bytes == table_bytes(@range, @is_saved)
    and @min_worker_bytes == worker_bytes(Shape.new(@range))

pub data Plan {
  range: Range,
  is_saved: Bool,
  shape: Shape,
  table_bytes: Size,
  workers: Int,
  worker_bytes: Int,
  fusing: Fusing,
}

// Returns the least that a search can work in, which is on one core with every level dropped.
pub fn min_bytes(range: Range, is_saved: Bool = false) -> Int {
  table_bytes(range, is_saved) + worker_bytes(Shape.new(range))
}

pub fn Budget.new(range: Range, bytes: Int, is_saved: Bool = false) -> Budget {
  claim fails == (bytes < min_bytes(range, is_saved))
  claim if succeeds {
    result.range == range and result.bytes == bytes and result.is_saved == is_saved
  }

  if bytes < min_bytes(range, is_saved) {
    fail TooSmall { needed_bytes: min_bytes(range, is_saved) }
  }

  Budget {
    range,
    bytes,
    is_saved,
    table_bytes: table_bytes(range, is_saved),
    min_worker_bytes: worker_bytes(Shape.new(range)),
  }
}

// Another core gains far more than keeping levels does, so the cores come first.
pub fn Budget.plan(self, cores: Int, fusing: Fusing) -> Plan {
  require cores > 0
  claim result.range == @range and result.is_saved == @is_saved and result.bytes() <= @bytes
  claim 1 <= result.workers <= cores
  claim result.table_bytes == table_bytes(@range, @is_saved)
    and result.worker_bytes == worker_bytes(result.shape)

  lean = Shape.new(@range)
  available = @bytes - @table_bytes
  block_count = lean.max_block_count(@range.max_prime_count())
  var workers = block_count.clamp(1, cores)
  while not fit_in(available, workers, @min_worker_bytes) { workers -= 1 }

  least = Plan {
    range: @range,
    is_saved: @is_saved,
    shape: lean,
    table_bytes: @table_bytes,
    workers,
    worker_bytes: @min_worker_bytes,
    fusing,
  }

  for levels in reverse 1..=lean.height {
    roomy = Shape { ..lean, levels }
    if fit_in(available, workers, worker_bytes(roomy)) {
      return Plan { ..least, shape: roomy, worker_bytes: worker_bytes(roomy) }
    }
  }

  least
}

fn fit_in(available: Int, workers: Int, share_bytes: Int) -> Bool {
  i128(workers) * share_bytes + pages.unused_by_cores(workers, share_bytes) <= available
}

pub fn Plan.bytes(self) -> Int {
  @table_bytes + @workers * @worker_bytes + pages.unused_by_cores(@workers, @worker_bytes)
}

// Returns whether the plan has room for the results of this many primes, in this many blocks.
pub fn Plan.has_room_for(self, prime_count: Size, block_count: Size) -> Bool {
  table_bytes_for(@range, @is_saved, prime_count, block_count) <= @table_bytes
}

fn table_bytes(range: Range, is_saved: Bool) -> Size {
  count = range.max_prime_count()
  table_bytes_for(range, is_saved, count, Shape.new(range).max_block_count(count))
}

fn table_bytes_for(range: Range, is_saved: Bool, prime_count: Size, block_count: Size) -> Size {
  // Each block's results are a list of their own.
  long_lists =
    Shape.new(range).max_large_block_count(prime_count, pages.long_list_bytes / listing_bytes)
  results =
    listing_bytes * prime_count + pages.unused_bytes * long_lists + block_bytes * (block_count + 1)
  saving = hunt_file.bytes_needed + coverage.bytes_needed(range, listing_bytes * prime_count)
  bookkeeping_bytes + sieve.table_bytes(range.limit) + results + if is_saved { saving } else { 0 }
}

pub fn worker_bytes(shape: Shape) -> Int {
  bookkeeping_bytes
    + room.bytes_needed(shape)
    + pages.taken_by(listing_bytes * shape.block_primes())
}
