// What a core has found in a block so far.
import ./sieve { Prime, Span }
import ./wilson { Distance, Listing }

// `tested` has every prime that was tested, and those that are near enough are listed in `room`.
pub type Findings {
  pub readonly listed_within: Distance,
  pub readonly span: Span,
  pub readonly count: Size,
  pub readonly tested: ProofOnly<List<Listing>>,
  room: List<Listing>,
  listed: Size,
}
  // Each of the span's primes was tested once, and nothing else was.
  claim primes_of(@tested) == @span.primes() and @count == @tested.size
  claim @listed <= @room.size and @room[..@listed] == those_near(@tested, @listed_within)

pub spec fn primes_of(listings: [Listing]) -> [Int] { listings.map(listing => Int(listing.prime)) }

pub spec fn those_near(listings: [Listing], distance: Int) -> [Listing] {
  listings.filter(listing => wilson.is_near(listing.prime, listing.residue(), distance))
}

// True if these findings have gone on from the earlier ones to the end of the span.
pub spec fn Findings.extends(self, earlier: Findings, span: Span) -> Bool {
  @span.start == earlier.span.start
    and @span.end == span.end
    and @listed_within == earlier.listed_within
}

// Makes room to list this many primes.
pub fn Findings.new(size: Size) -> Findings {
  Findings {
    listed_within: 0,
    span: Span { start: 0, end: 0 },
    count: 0,
    tested: proof_only([]),
    room: List.filled(size, Listing.new(2, 1)),
    listed: 0,
  }
}

pub fn Findings.restart(edit self, start: Size, listed_within: Distance) {
  claim @span == Span { start, end: start } and @listed_within == listed_within

  (@listed_within, @span, @count, @listed) = (listed_within, Span { start, end: start }, 0, 0)
  @tested = proof_only([])
}

// Takes in the residues of the next span's primes.
pub fn Findings.add(edit self, span: Span, primes: [Prime], residues: [i128]) {
  require residues.size == primes.size
  proved require span.start == @span.end and primes.map(prime => Int(prime)) == span.primes()
  claim @extends(old self, span)
  claim every i, residue in residues { @tested[old @count + i].residue() == residue }

  for i, prime in primes {
    invariant primes_of(@tested) == old @span.primes() + span.primes()[..i]

    listing = Listing.new(prime, residues[i])
    @tested = proof_only(@tested + [listing])
    if listing.is_within(@listed_within) {
      @room[@listed] = listing
      @listed += 1
    }
  }

  proof sieve.primes_join(@span.start, span.start, span.end)
  (@span, @count) = (Span { ..@span, end: span.end }, @count + primes.size)
}

pub fn Findings.listings(self) -> [Listing] {
  claim result == those_near(@tested, @listed_within)

  @room[..@listed]
}
