// What a whole search has found, block by block.
import ./findings { Findings, primes_of, those_near }
import ./sieve { Limit, Span, is_prime }
import ./wilson { Distance, Listing }

pub data Part { span: Span, count: Size, listings: List<Listing>, tested: ProofOnly<List<Listing>> }

// 2 is the only prime that isn't in a block, so it has the first part to itself.
pub type Results {
  pub readonly limit: Limit,
  pub readonly near: Distance,
  pub readonly parts: List<Part>,
}
  claim @parts.size > 0 and primes_of(@parts[0].tested) == primes_up_to(min(@limit, 2))
  claim every i in 1..@parts.size { primes_of(@parts[i].tested) == @parts[i].span.primes() }
  claim every part in @parts {
    part.count == part.tested.size and part.listings == those_near(part.tested, @near)
  }

pub spec fn primes_up_to(limit: Int) -> [Int] {
  range_list(0, limit + 1).filter(number => is_prime(number))
}

pub spec fn tested_in(parts: [Part]) -> [Listing] { parts.flat_map(part => part.tested) }

// Returns results in which no block has been searched yet.
pub fn Results.new(limit: Limit, near: Distance, block_count: Size) -> Results {
  empty = Part { span: Span { start: 0, end: 0 }, count: 0, listings: [], tested: proof_only([]) }
  var parts = List.filled(1 + block_count, empty)
  if limit >= 2 {
    two = Listing.new(2, 1)
    (parts[0].count, parts[0].tested) = (1, proof_only([two]))
    if two.verdict(near) is not :ordinary { parts[0].listings = [two] }
  }

  proof odd_primes_follow_two(limit)
  Results { limit, near, parts }
}

pub fn Results.put(edit self, block: Size, found: Findings) {
  require found.near == @near

  @parts[1 + block] = Part {
    span: found.span,
    count: found.count,
    listings: copy found.listings(),
    tested: found.tested,
  }
}

// Returns whether the blocks join up and reach the limit.
pub fn Results.is_complete(self) -> Bool {
  claim if result { primes_of(tested_in(@parts)) == primes_up_to(@limit) }

  var end = 0
  for i in 1..@parts.size {
    invariant primes_of(tested_in(@parts[..i]))
      == primes_up_to(min(@limit, 2)) + sieve.primes_at(0, end)

    span = @parts[i].span
    if span.start != end { return false }
    proof sieve.primes_join(0, end, span.end)
    end = span.end
  }

  proof odd_primes_follow_two(@limit)
  end == if @limit < 3 { 0 } else { (@limit + 1) / 2 }
}

pub fn Results.prime_count(self) -> Size {
  claim result == tested_in(@parts).size

  @parts.sum(part => part.count)
}

proof fn odd_primes_follow_two(limit: Size) {
  claim primes_up_to(min(limit, 2)) == if limit < 2 { [] } else { [2] }
  claim primes_up_to(limit) == primes_up_to(min(limit, 2)) + sieve.primes_at(0, (limit + 1) / 2)

  prove primes_up_to(limit) == primes_up_to(limit - 1) + if is_prime(limit) { [limit] } else { [] }

  if limit > 0 { odd_primes_follow_two(limit - 1) }
}
