// What a whole search has found, block by block.
import ./findings { Findings, primes_of, those_near }
import ./range { Range, odd_primes_follow_two }
import ./sieve { Sieve, Span }
import ./wilson { Distance, Listing }

pub data Part { span: Span, count: Size, listings: List<Listing>, tested: ProofOnly<List<Listing>> }

// 2 is the only prime that isn't in a block, so it has the first part to itself.
pub type Results {
  pub readonly range: Range,
  pub readonly listed_within: Distance,
  pub readonly parts: List<Part>,
}
  claim @parts.size > 0 and primes_of(@parts[0].tested) == @range.even_primes()
  claim every i in 1..@parts.size { primes_of(@parts[i].tested) == @parts[i].span.primes() }
  claim every part in @parts {
    part.count == part.tested.size and part.listings == those_near(part.tested, @listed_within)
  }

pub spec fn tested_in(parts: [Part]) -> [Listing] { parts.flat_map(part => part.tested) }

// (2 - 1)! is 1, so 2 needs no search.
fn two() -> Listing { Listing.new(2, 1) }

pub fn listings_of_two(listed_within: Distance) -> List<Listing> {
  if two().is_within(listed_within) { [two()] } else { [] }
}

// Returns results in which no block has been searched yet.
pub fn Results.new(range: Range, listed_within: Distance, block_count: Size) -> Results {
  empty = Part { span: Span { start: 0, end: 0 }, count: 0, listings: [], tested: proof_only([]) }
  var parts = List.filled(1 + block_count, empty)
  if range.has(2) {
    (parts[0].count, parts[0].tested) = (1, proof_only([two()]))
    parts[0].listings = listings_of_two(listed_within)
  }

  Results { range, listed_within, parts }
}

// Returns the results of a saved hunt, which has only kept the odd primes that are listed. To a
// proof, each of the others has the furthest quotient, since all that's known is that it's not
// near.
pub fn Results.of_saved(
  range: Range,
  listed_within: Distance,
  table: Sieve,
  take listings: List<Listing>,
) -> Results {
  claim result.range == range and result.listed_within == listed_within
  claim primes_of(tested_in(result.parts)) == range.primes()
  claim result.parts.size == 2 and result.parts[1].listings == old listings

  span = range.span()
  var tested: ProofOnly<List<Listing>> = proof_only([]), count = 0, listed = 0
  for prime in table.primes(span) {
    invariant primes_of(tested) + _rest.remaining() == span.primes() and count == tested.size
    invariant 0 <= listed <= listings.size
      and listings[..listed] == those_near(tested, listed_within)

    is_listed = listed < listings.size and listings[listed].prime == prime
    listing = if is_listed { listings[listed] } else { Listing.furthest(prime) }
    if is_listed != listing.is_within(listed_within) { panic("the wrong primes were saved") }

    tested = proof_only(tested + [listing])
    (count, listed) = (count + 1, listed + Int(is_listed))
  }

  if listed < listings.size { panic("a saved prime is out of place") }

  var found = Results.new(range, listed_within, 1)
  found.parts[1] = Part { span, count, listings, tested }
  proof odd_primes_follow_two(range)
  found
}

pub fn Results.put(edit self, block: Size, found: Findings) {
  require found.listed_within == @listed_within

  @parts[1 + block] = Part {
    span: found.span,
    count: found.count,
    listings: copy found.listings(),
    tested: found.tested,
  }
}

// Returns whether the blocks join up and fill the range. One with no odd primes has no blocks.
pub fn Results.is_complete(self, table: Sieve) -> Bool {
  claim if result { primes_of(tested_in(@parts)) == @range.primes() }

  whole = @range.span()
  var end = whole.start
  for i in 1..@parts.size {
    invariant primes_of(tested_in(@parts[..i]))
      == @range.even_primes() + sieve.primes_at(whole.start, end)

    span = @parts[i].span
    if span.start != end { return false }
    proof sieve.primes_join(whole.start, end, span.end)
    end = span.end
  }

  proof odd_primes_follow_two(@range)
  end == whole.end or (end == whole.start and table.count(whole) == 0)
}

pub fn Results.prime_count(self) -> Size {
  claim result == tested_in(@parts).size

  @parts.sum(part => part.count)
}
