import ./slow

const usual = Settings { near: 10, all: false }

fn listings_up_to(limit: Int) -> List<Listing> {
  slow.primes_up_to(limit).map(prime => Listing.new(prime, slow.residue(prime)))
}

// Calls `check` with each way to cut the text short, and each way to change one of its bytes.
fn each_damaged(text: Str, check: fn([u8])) {
  for at, original in text.bytes {
    check(text.bytes[..at])
    var changed = copy text.bytes
    for byte in 0..256 {
      changed[at] = u8(byte)
      if byte != original { check(changed) }
    }
  }
}

test "settings read back" (settings: Settings, rest: List<u8>) {
  expect Settings.read(concat([settings.heading(), rest])) == settings
}

test "a record reads back" (range: Range, listings: List<Listing>, seed: u64) {
  record = Record { range, listings }
  expect Record.read(record.line(seed), seed) == record
}

test "a damaged line is never read" {
  each_damaged(usual.heading(), line => { expect Settings.read(line) is none })
  record = Record { range: Range.up_to(20), listings: listings_up_to(20) }
  each_damaged(record.line(7), line => { expect Record.read(line, 7) is none })
}

test "nor is one from a hunt with other settings" {
  line = Record { range: Range.up_to(20), listings: [] }.line(usual.seed())
  other = each(Settings { ..usual, near: 11 }, Settings { ..usual, all: true })
  expect Record.read(line, other.seed()) is none
}

test "the longest record fits on a line" {
  limit = (1 << 56) - 1
  longest = Listing.of(limit, -(limit / 2)) else panic("that quotient is in range")
  record = Record {
    range: Range { from: limit, limit },
    listings: List.filled(max_listings, longest),
  }

  expect record.line(0).size < max_line_bytes
}

test "long work is split into records that join up, each with its own primes" {
  listings = listings_up_to(2000)[..each(0, 1, 99, 100, 101, 200, 303)]
  var next = 2
  split(Range { from: 2, limit: 2000 }, listings, record => {
    expect record.range.from == next and record.listings.size <= max_listings
    expect record.listings == listings.filter(listing => record.range.has(listing.prime))
    next = record.range.limit + 1
  })

  expect next == 2001
}

// These lines were written by the first build that saved hunts.
test "a hunt in the first version of the format still reads" {
  settings = Settings { near: 0, all: false }
  expect Settings.read("%wilson-hunt 1 --near 0 12f1a5e2ef88c3f5\n") == settings
  expect Record.read("3 19 5:0 13:0 5ee58026f9f8c473", settings.seed()) == Record {
    range: Range { from: 3, limit: 19 },
    listings: [Listing.new(5, 24), Listing.new(13, 168)],
  }
}
