import ./damaged
import ./slow
import ./wilson { any_distance }

const usual = Settings { near: 10, all: false }

fn listings_up_to(limit: Int) -> List<Listing> {
  slow.primes_up_to(limit).map(prime => Listing.new(prime, slow.residue(prime)))
}

test "a record reads back" (record: Record, began: Settings) {
  expect Record.read(record.line(began), began) == record
  as_begun = Record { ..record, listed_within: began.listed_within() }
  expect Record.read(as_begun.line(began), began) == as_begun
}

test "a damaged record is never read" {
  record = Record {
    range: Range.up_to(20),
    listed_within: each(10, 12),
    listings: listings_up_to(20),
  }

  damaged.each_cut(record.line(usual), line => { expect Record.read(line, usual) is none })
  damaged.each_changed(record.line(usual), line => { expect Record.read(line, usual) is none })
}

test "a record from a hunt that began with other settings is never read" {
  line = Record { range: Range.up_to(20), listed_within: 10, listings: [] }.line(usual)
  other = each(Settings { ..usual, near: 11 }, Settings { ..usual, all: true })
  expect Record.read(line, other) is none
}

test "the longest record fits on a line" {
  limit = (1 << 56) - 1
  longest = Listing.of(limit, -(limit / 2)) else panic("that quotient is in range")
  record = Record {
    range: Range { from: limit, limit },
    listed_within: any_distance,
    listings: List.filled(max_listings, longest),
  }

  expect record.line(usual).size < max_line_bytes
}

test "long work is split into records that join up, each with its own primes" {
  listings = listings_up_to(2000)[..each(0, 1, 99, 100, 101, 200, 303)]
  var next = 2
  split(Range { from: 2, limit: 2000 }, 1000, listings, record => {
    expect record.range.from == next
      and record.listed_within == 1000
      and record.listings.size <= max_listings
    expect record.listings == listings.filter(listing => record.range.has(listing.prime))
    next = record.range.limit + 1
  })

  expect next == 2001
}

fn searched(from: Int, limit: Int, listed_within: Distance) -> Record {
  listings =
    listings_up_to(limit).filter(one => one.prime >= from and one.quotient.abs() <= listed_within)
  Record { range: Range { from, limit }, listed_within, listings }
}

test "a run that lists no more can use all of a record" {
  saved = searched(100, 600, each(10, any_distance))
  listed_within = each(0, 1, 9, 10)
  expect saved.for_run(listed_within) == searched(100, 600, listed_within)
}

test "a run that lists more can use only a record's primes that are too small to be left out" {
  listed_within = each(12, any_distance)
  expect searched(2, 600, 11).for_run(listed_within) == searched(2, 23, listed_within)
  expect searched(7, 22, 11).for_run(listed_within) == searched(7, 22, listed_within)
  expect searched(24, 600, 11).for_run(listed_within) is none
  expect searched(2, 600, 0).for_run(listed_within) is none
  expect searched(2, 600, any_distance - 1).for_run(listed_within)
    == searched(2, 600, listed_within)
}

// This line was written by the first build that saved hunts.
test "a record in the first version of the format still reads, and is written as it was" {
  settings = Settings { near: 0, all: false }
  line = "3 19 5:0 13:0 5ee58026f9f8c473"
  record = Record {
    range: Range { from: 3, limit: 19 },
    listed_within: 0,
    listings: [Listing.new(5, 24), Listing.new(13, 168)],
  }

  expect Record.read(line, settings) == record and record.line(settings) == line
}

test "a record that doesn't list what the heading calls for says so" {
  settings = Settings { near: 0, all: false }
  line = "within:1 601 1999 1277:-1 19a82e859ec09a79"
  record = Record {
    range: Range { from: 601, limit: 1999 },
    listed_within: 1,
    listings: [Listing.new(1277, 1_629_451)],
  }

  expect Record.read(line, settings) == record and record.line(settings) == line
}
