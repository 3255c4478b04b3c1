// The lines of a saved hunt after its heading. Each is a record of finished work: a range, and the
// quotient of each prime in it that's listed. A record that lists more or less than the heading
// calls for starts by saying how much.
//
//     %wilson-hunt 1 --near 0 CHECKSUM
//     3 599 5:0 13:0 563:0 CHECKSUM
//     within:1 601 1999 1277:-1 CHECKSUM
//
// Each line can be checked by itself, so a damaged one costs none of the others.
import crc
import ./heading
import ./range { Range }
import ./settings { Settings }
import ./sieve { Limit, Prime }
import ./wilson { Distance, Listing, is_near }

// Lines are short, so that a file of any size can be read in a small buffer.
const max_listings = 100
pub const max_line_bytes = 4096

// It lists each of the range's primes whose quotient is within `listed_within` of zero.
pub data Record { range: Range, listed_within: Distance, listings: List<Listing> }

// Returns as much of this work as a run that lists the quotients within `wanted` of zero can use.
pub fn Record.for_run(self, wanted: Distance) -> Record? {
  // A run that lists no more than this record does keeps all of its work.
  claim if wanted <= @listed_within { result is some(usable) and usable.range == @range }
  claim if result is some(usable) {
    usable.listed_within == wanted
      and usable.listings == @listings.filter(listing => {
        usable.range.has(listing.prime) and is_near(listing.prime, listing.residue(), wanted)
      })
  }

  // A prime never counts as done if this run would list it and the record could have left it out.
  claim every listing: Listing {
    if result is some(usable) and usable.range.has(listing.prime) {
      @range.has(listing.prime)
        and if is_near(listing.prime, listing.residue(), wanted) {
          is_near(listing.prime, listing.residue(), @listed_within)
        }
    }
  }

  // No quotient is further from zero than half its prime, so the smallest primes are all listed.
  range = if wanted <= @listed_within or @range.limit / 2 <= @listed_within {
    @range
  } else {
    try @range.overlap(Range.up_to(2 * @listed_within + 1))
  }

  listings = @listings.filter(listing => { range.has(listing.prime) and listing.is_within(wanted) })

  Record { range, listed_within: wanted, listings }
}

// Cuts finished work into records that each fit on a line.
pub fn split<E>(
  range: Range,
  listed_within: Distance,
  listings: [Listing],
  use: fn(Record) fails E,
) {
  var from = range.from, rest = listings
  while rest.size > max_listings {
    next = rest[max_listings].prime
    use(Record {
      range: Range { from, limit: next - 1 },
      listed_within,
      listings: copy rest[..max_listings],
    })

    (from, rest) = (next, rest[max_listings..])
  }

  use(Record { range: Range { ..range, from }, listed_within, listings: rest })
}

pub fn Record.line(self, began: Settings) -> Text {
  var text = if @listed_within == began.listed_within() { "" } else { "within:{@listed_within} " }
  text.add("{@range.from} {@range.limit}")
  for listing in @listings { text.add(" {listing.prime}:{listing.quotient}") }
  "{text} {checksum(began, text)}"
}

// Returns none if the line is damaged or cut short. It may still have the CR of a CR LF.
pub fn Record.read(line: [u8], began: Settings) -> Record? {
  (text, some(written)) = (line.strip_suffix("\r") else line).cut_last(' ') else return none
  if written != checksum(began, text).bytes { return none }

  var words = text.words(), listed_within = began.listed_within(), listings = List<Listing>()
  if text.strip_prefix("within:") is some(rest) {
    words = rest.words()
    listed_within = try Distance.of(try (try words.next()).to_int())
  }

  from = try Limit.of(try (try words.next()).to_int())
  limit = try Limit.of(try (try words.next()).to_int())
  if from > limit { return none }

  while words.next() is some(word) { listings.push(try read_listing(word)) }
  Record { range: Range { from, limit }, listed_within, listings }
}

fn read_listing(word: [u8]) -> Listing? {
  (prime, some(quotient)) = word.cut(':') else return none
  Listing.of(try Prime.of(try prime.to_int()), try quotient.to_int())
}

// A record's checksum covers the heading too, since that's part of what the record means.
fn checksum(began: Settings, text: [u8]) -> Text {
  heading.checksum(crc.crc64(0, heading.line_for(began)), text)
}
