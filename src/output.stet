// The table of primes, and the line that sums it up.
import ./findings { primes_of, those_near }
import ./range { Range }
import ./results { Results, tested_in }
import ./sieve { Limit }
import ./wilson { Distance, Listing, is_near, is_wilson_prime }

data Tally { finds: Size = 0, near_misses: Size = 0 }

spec fn finds_in(listings: [Listing]) -> Int {
  listings.count(listing => is_wilson_prime(listing.prime, listing.residue()))
}

spec fn near_misses_in(listings: [Listing], near: Int) -> Int {
  listings.count(listing => {
    is_near(listing.prime, listing.residue(), near)
      and not is_wilson_prime(listing.prime, listing.residue())
  })
}

spec fn are_rows(
  lines: [CallOf<Console.print>],
  listings: [Listing],
  limit: Limit,
  near: Distance,
) -> Bool {
  lines.size == listings.size and every i, listing in listings {
    if row(limit, listing, near) returns text { lines[i].args.t == text }
  }
}

// Prints a heading, a row for each prime that's listed, and the counts for all that were tested.
// `near` is the user's --near, which decides the labels and the count of near misses.
pub fn print(found: Results, near: Distance, shows_from: Bool) {
  spec tested = tested_in(found.parts)
  spec listed = those_near(tested, found.listed_within)
  proved require primes_of(tested) == found.range.primes() and near <= found.listed_within
  claim Console.print.calls.size == listed.size + 2
    and are_rows(Console.print.calls[1..listed.size + 1], listed, found.range.limit, near)
    and Console.print.calls[listed.size + 1].args.t == summary(
      found.range,
      shows_from,
      tested.size,
      finds_in(tested),
      near_misses_in(tested, near),
    )

  Console.print(columns(found.range.limit, "prime", "residue", "quotient", ""))
  var tally = Tally {}
  for at, part in found.parts {
    spec done = those_near(tested_in(found.parts[..at]), found.listed_within)

    invariant tally.finds == finds_in(done) and tally.near_misses == near_misses_in(done, near)
    invariant Console.print.calls.size == done.size + 1
      and are_rows(Console.print.calls[1..], done, found.range.limit, near)

    prove tested_in(found.parts[..at + 1]) == tested_in(found.parts[..at]) + part.tested
    print_rows(part.listings, found.range.limit, near, edit tally)
  }

  proof none_is_left_out(tested, near, found.listed_within)
  Console.print(
    summary(found.range, shows_from, found.prime_count(), tally.finds, tally.near_misses)
  )
}

fn print_rows(listings: [Listing], limit: Limit, near: Distance, edit tally: Tally) {
  claim tally.finds == old tally.finds + finds_in(listings)
  claim tally.near_misses == old tally.near_misses + near_misses_in(listings, near)
  claim are_rows(Console.print.calls, listings, limit, near)

  for listing in listings {
    match listing.verdict(near) {
      :wilson_prime => tally.finds += 1
      :near_miss => tally.near_misses += 1
      :ordinary => {}
    }

    Console.print(row(limit, listing, near))
  }
}

fn row(limit: Limit, listing: Listing, near: Distance) -> Text {
  label = listing.verdict(near).label
  columns(limit, "{listing.prime}", "{listing.residue()}", "{listing.quotient}", label)
}

// The length of the limit sets how wide each column can get.
fn columns(limit: Limit, prime: Str, residue: Str, quotient: Str, label: Str) -> Text {
  digits = "{limit}".size
  cells = [
    prime.pad_start(max(digits, "prime".size)),
    residue.pad_start(max(2 * digits, "residue".size)),
    quotient.pad_start(max(digits + 1, "quotient".size)),
  ]

  "{cells.join("  ")}  {label}".trim_end()
}

fn summary(range: Range, shows_from: Bool, prime_count: Int, finds: Int, near_misses: Int) -> Text {
  tested = prime_count.with_noun("prime", "primes")
  found = finds.with_noun("Wilson prime", "Wilson primes")
  missed = near_misses.with_noun("near miss", "near misses")
  start = if shows_from { "from {range.from.with_commas()}" } else { "up" }
  "Tested {tested} {start} to {range.limit.with_commas()}: {found} and {missed}."
}

proof fn none_is_left_out(tested: [Listing], near: Distance, listed_within: Distance) {
  require near <= listed_within

  spec listed = those_near(tested, listed_within)
  claim finds_in(listed) == finds_in(tested)
  claim near_misses_in(listed, near) == near_misses_in(tested, near)

  if tested.last() is some(last) {
    none_is_left_out(tested[..tested.size - 1], near, listed_within)
    wilson.nearness_grows(last, near, listed_within)
  }
}
