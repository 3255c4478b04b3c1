// The part of a run's range that a saved hunt covers, and what was found there. Records may come in
// any order, overlap or lie outside the range, and any number of them take the same room.
import sorted
import ./pages
import ./prime_set { PrimeSet }
import ./range { Range }
import ./sieve { Prime, Sieve, Span }
import ./wilson { Listing }

// The listings are only those of the odd primes. FILE lists 2 as well, but `Results` always has a
// part of its own for that, so keeping it here would list it twice.
pub type Coverage {
  range: Range,
  primes: PrimeSet,
  pub readonly count: Size = 0,
  listings: List<Listing>,
}

// Makes room to list all of the range's primes, since a list that grew would take more.
pub fn Coverage.new(range: Range, prime_count: Size) -> Coverage {
  var listings = List<Listing>()
  listings.reserve(prime_count)
  Coverage { range, primes: PrimeSet.new(range), listings }
}

// Every plan has room for the listings, but here they're one list, which may end in a huge page.
pub fn bytes_needed(range: Range, listing_bytes: Size) -> Size {
  prime_set.bytes_needed(range) + pages.taken_by(listing_bytes) - listing_bytes
}

pub fn Coverage.add(edit self, table: Sieve, searched: Range, listings: [Listing]) {
  overlap = @range.overlap(searched) else return
  for listing in listings {
    if listing.prime > 2 and overlap.has(listing.prime) and not @primes.has(listing.prime) {
      @listings.push(listing)
    }
  }

  if overlap.has(2) { @cover(2) }
  for prime in table.primes(overlap.span()) { @cover(prime) }
}

fn Coverage.cover(edit self, prime: Prime) {
  @count += Int(not @primes.has(prime))
  @primes.add(prime)
}

pub fn Coverage.lacks(self, prime: Prime) -> Bool { @range.has(prime) and not @primes.has(prime) }

// Returns the span's first run of primes that aren't covered, or as many of those as are wanted.
pub fn Coverage.first_gap(self, table: Sieve, span: Span, max_primes: Size) -> Span? {
  first = try table.primes(span).first_where(prime => @lacks(prime))
  rest = Span { ..span, start: first / 2 }
  var count = 0
  for prime in table.primes(rest) {
    if count == max_primes or not @lacks(prime) { return Span { ..rest, end: prime / 2 } }
    count += 1
  }

  rest
}

pub fn Coverage.take_listings(edit self) -> List<Listing> {
  // The other sorts allocate.
  sorted.sort_unstable(edit @listings, (a, b) => a.prime < b.prime)
  replace(edit @listings, [])
}
