// The lines of a saved hunt. The first has the settings that it began with, and each of the others
// is a record of finished work: a range, and the quotient of each prime in it that's listed. A
// record that lists more or less than the first line calls for starts by saying how much.
//
//     %wilson-hunt 1 --near 0 CHECKSUM
//     3 599 5:0 13:0 563:0 CHECKSUM
//     within:1 601 1999 1277:-1 CHECKSUM
//
// Each line can be checked by itself, so a damaged one costs none of the others.
import crc
import ./range { Range }
import ./sieve { Limit, Prime }
import ./wilson { Distance, Listing, any_distance, is_near }

// The number is the format's version.
const before_near = "%wilson-hunt 1 --near "

const max_near_digits = "{Int.max_value()}".size

// Lines are short, so that a file of any size can be read in a small buffer.
const max_listings = 100
pub const max_line_bytes = 4096

// The options that decide which primes a run lists.
pub data Settings { near: Distance, all: Bool }

// Returns how far from zero the quotient of a listed prime can be. With --all, `near` only
// decides what's called a near miss.
pub fn Settings.listed_within(self) -> Distance {
  if @all { any_distance } else { @near }
}

// It lists each of the range's primes whose quotient is within `listed_within` of zero.
pub data Record { range: Range, listed_within: Distance, listings: List<Listing> }

// Returns as much of this work as a run that lists the quotients within `wanted` of zero can use.
pub fn Record.for_run(self, wanted: Distance) -> Record? {
  // A run that lists no more than this record does keeps all of its work.
  claim if wanted <= @listed_within { result is some(usable) and usable.range == @range }
  claim if result is some(usable) {
    usable.listed_within == wanted
      and usable.listings == @listings.filter(listing => {
        usable.range.has(listing.prime) and is_near(listing.prime, listing.residue(), wanted)
      })
  }

  // A prime never counts as done if this run would list it and the record could have left it out.
  claim every listing: Listing {
    if result is some(usable) and usable.range.has(listing.prime) {
      @range.has(listing.prime)
        and if is_near(listing.prime, listing.residue(), wanted) {
          is_near(listing.prime, listing.residue(), @listed_within)
        }
    }
  }

  // No quotient is further from zero than half its prime, so the smallest primes are all listed.
  range = if wanted <= @listed_within or @range.limit / 2 <= @listed_within {
    @range
  } else {
    try @range.overlap(Range.up_to(2 * @listed_within + 1))
  }

  listings = @listings.filter(listing => { range.has(listing.prime) and listing.is_within(wanted) })

  Record { range, listed_within: wanted, listings }
}

pub fn Settings.heading(self) -> Text {
  text = "{before_near}{@near}{if @all { " --all" } else { "" }}"
  "{text} {checksum(0, text)}\n"
}

// Returns the settings of a file that starts with these bytes, if it has a whole heading with at
// most one wrong byte. That may be a digit of --near, so this tries each way to mend those, and the
// checksum tells which is right.
pub fn Settings.read(start: [u8]) -> Settings? {
  rest = try start.slice(before_near.size, start.size)
  for size in 1..=min(rest.size, max_near_digits) {
    for at in 0..size {
      var digits = copy rest[..size]
      for digit in "0123456789".bytes {
        digits[at] = digit
        near = digits.to_int() else continue
        for all in [false, true] {
          settings = Settings { near: Distance.of(near) else continue, all }
          if settings.nearly_heads(start) { return settings }
        }
      }
    }
  }

  none
}

fn Settings.nearly_heads(self, start: [u8]) -> Bool {
  heading = @heading()
  nearly_starts_with(start, heading) or nearly_starts_with(start, heading.replace("\n", "\r\n"))
}

fn nearly_starts_with(start: [u8], line: [u8]) -> Bool {
  if start.size < line.size { return false }

  var wrong = 0
  for at, byte in line { wrong += Int(start[at] != byte) }
  wrong <= 1
}

// Returns the first line of a file that began with these settings, with any damage, and its end.
pub fn Settings.first_line(self, start: [u8]) -> [u8] {
  size = @heading().size
  start.first_items(if start[size - 1] == '\r' { size + 1 } else { size })
}

// Returns settings whose heading starts with these bytes, which are this run's own if they fit.
pub fn Settings.of_cut_heading(start: [u8], own: Settings) -> Settings? {
  if own.heading().bytes.starts_with(start) { return own }

  settings = try Settings.named_in(start)
  if settings.heading().bytes.starts_with(start) { settings } else { none }
}

// This checks nothing, and the heading may end anywhere after the first digit of --near.
fn Settings.named_in(start: [u8]) -> Settings? {
  words = (try start.strip_prefix(before_near)).words().list()
  near = try Distance.of(try (try words.first()).to_int())
  Settings { near, all: words.get(1) is some(word) and word.starts_with("-") }
}

// Each record's checksum starts from this, since the heading is part of what a record means.
fn Settings.seed(self) -> u64 { crc.crc64(0, @heading()) }

// Cuts finished work into records that each fit on a line.
pub fn split<E>(
  range: Range,
  listed_within: Distance,
  listings: [Listing],
  use: fn(Record) fails E,
) {
  var from = range.from, rest = listings
  while rest.size > max_listings {
    next = rest[max_listings].prime
    use(Record {
      range: Range { from, limit: next - 1 },
      listed_within,
      listings: copy rest[..max_listings],
    })

    (from, rest) = (next, rest[max_listings..])
  }

  use(Record { range: Range { ..range, from }, listed_within, listings: rest })
}

pub fn Record.line(self, began: Settings) -> Text {
  var text = if @listed_within == began.listed_within() { "" } else { "within:{@listed_within} " }
  text.add("{@range.from} {@range.limit}")
  for listing in @listings { text.add(" {listing.prime}:{listing.quotient}") }
  "{text} {checksum(began.seed(), text)}"
}

// Returns none if the line is damaged or cut short. It may still have the CR of a CR LF.
pub fn Record.read(line: [u8], began: Settings) -> Record? {
  (text, some(written)) = (line.strip_suffix("\r") else line).cut_last(' ') else return none
  if written != checksum(began.seed(), text).bytes { return none }

  var words = text.words(), listed_within = began.listed_within(), listings = List<Listing>()
  if text.strip_prefix("within:") is some(rest) {
    words = rest.words()
    listed_within = try Distance.of(try (try words.next()).to_int())
  }

  from = try Limit.of(try (try words.next()).to_int())
  limit = try Limit.of(try (try words.next()).to_int())
  if from > limit { return none }

  while words.next() is some(word) { listings.push(try read_listing(word)) }
  Record { range: Range { from, limit }, listed_within, listings }
}

fn read_listing(word: [u8]) -> Listing? {
  (prime, some(quotient)) = word.cut(':') else return none
  Listing.of(try Prime.of(try prime.to_int()), try quotient.to_int())
}

fn checksum(seed: u64, text: [u8]) -> Text { crc.crc64(seed, text).hex(16) }
