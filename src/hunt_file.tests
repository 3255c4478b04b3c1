import system { FakeDisk }
import ./slow

with Fs, Disk, FileInfo, FileControl = FakeDisk.new()

const usual = Settings { near: 10, all: false }

fn save(limit: Int, listings: [Listing] = [], settings: Settings = usual) {
  var file = HuntFile.open("hunt", settings)
  file.add(Range.up_to(limit), listings)
}

fn saved() -> List<Record> {
  var found = List<Record>()
  HuntFile.open("hunt", usual).each_record(record => found.push(record))
  found
}

fn saved_limits() -> List<Int> { saved().map(record => Int(record.range.limit)) }

test "work that fills the buffer many times reads back" {
  listings = slow.primes_up_to(30_000).filter_map(prime => Listing.of(prime, prime / 3))
  save(30_000, listings)
  expect io.read("hunt").size > 4 * buffer_bytes
  expect saved().flat_map(record => record.listings) == listings
}

test "a file that's cut short anywhere can be carried on from" {
  save(10)
  whole = io.read("hunt")
  for size in 0..=whole.size {
    io.save("hunt", whole[..size])
    save(20)

    // A record is whole even without its line break.
    expected: List<Int> = if size >= whole.size - 1 { [10, 20] } else { [20] }
    expect saved_limits() == expected
  }
}

test "a cut heading that began with other settings can be carried on from" {
  other = Settings { near: each(0, 1, 10, 105, Int.max_value()), all: each(false, true) }
  line = heading.line_for(other)
  for size in 0..=line.size {
    io.save("hunt", line[..size])
    save(20)
    expect saved() == [Record { range: Range.up_to(20), listed_within: 10, listings: [] }]
    expect io.read_text("hunt").starts_with(line[..size])
  }
}

test "output that's added to a file that was cut anywhere costs none of the work that a run found" {
  save(10)
  whole = io.read_text("hunt").replace("\n", each("\n", "\r\n"))
  for size in 0..=whole.size {
    io.save("hunt", whole.bytes[..size])
    found = saved()
    io.open_to_write("hunt").add("Done 4 of 4 primes.\n")
    expect saved() == found
  }
}

test "junk of any length costs none of the records around it" {
  save(10)
  before = io.read("hunt")
  for size in buffer_bytes - 100..buffer_bytes + 3 {
    io.save("hunt", before + List.filled(size, u8(0)))
    save(20)
    expect saved_limits() == [10, 20]
  }
}

test "other settings leave the heading alone, and their work says what it lists" {
  _ = HuntFile.open("hunt", usual)
  other = each(Settings { ..usual, near: 1 }, Settings { ..usual, all: true })
  _ = HuntFile.open("hunt", other)
  expect io.read_text("hunt") == heading.line_for(usual)

  save(10, settings: other)
  save(20)
  expect saved().map(record => record.listed_within) == [other.listed_within(), 10]
}

// Returns a hunt of two records, with CR LF on each line whose bit is set, and its first line's
// size.
fn hunt_with_line_ends(began: Settings, crlf_lines: u8) -> (List<u8>, Size) {
  io.remove("hunt")
  save(10, settings: began)
  save(20)
  var text = ""
  for at, line in io.read_text("hunt").lines() {
    text.add(if (crlf_lines >> (at % 8)) & 1 == 1 { "{line}\r\n" } else { "{line}\n" })
  }

  (copy text.bytes, text.find_or_end('\n') + 1)
}

fn check_opens_with_all_work(bytes: [u8], began: Settings) {
  io.save("hunt", bytes)
  save(30)
  expect saved().map(record => (Int(record.range.limit), record.listed_within))
    == [(10, began.listed_within()), (20, 10), (30, 10)]
  expect io.read("hunt").starts_with(bytes)
}

test "a hunt opens with all its work, whichever lines end in CR LF" {
  check_opens_with_all_work(hunt_with_line_ends(usual, u8(each(0..32))).0, usual)
}

test "a hunt opens with all its work, with any one byte of its first line replaced" (
  began: Settings,
  crlf_lines: u8,
  place: u8,
  byte: u8,
) {
  (whole, size) = hunt_with_line_ends(began, crlf_lines)
  for replacement in [byte, '\n', '\r', ' ', '0', '9'] {
    var damaged = copy whole
    damaged[place % size] = replacement
    check_opens_with_all_work(damaged, began)
  }
}

test "a hunt with two wrong bytes in its first line is refused and left alone" (
  began: Settings,
  places: (u8, u8),
  flips: u8,
) {
  (whole, size) = hunt_with_line_ends(began, 0)
  first = places.0 % size
  var damaged = copy whole
  for at in [first, (first + 1 + places.1 % (size - 1)) % size] { damaged[at] ^= max(flips, 1) }

  // A CR in place of the LF can't be told from CR LF, since an empty line comes next.
  if damaged[size - 1] == '\r' { return check_opens_with_all_work(damaged, began) }

  io.save("hunt", damaged)
  expect HuntFile.open("hunt", usual) fails Refusal.not_a_hunt
  expect io.read("hunt") == damaged
}

test "a file that isn't a hunt is refused" {
  text = each(
    "eggs\nmilk\n",
    "\n",
    "wilson",
    "%wilson-hunt 2",
    "%wilson-hunt 1 --near 05",
    "%wilson-hunt 1 --near 5 --any",
    "%wilson-hunt 1 --near 0 13",
    "%wilson-hunt 1 --near 0 12f1\n",
  )
  io.save("hunt", text)
  expect HuntFile.open("hunt", usual) fails Refusal.not_a_hunt
  expect io.read_text("hunt") == text
}

test "a file that's in use is refused" {
  first = HuntFile.open("hunt", usual)
  expect HuntFile.open("hunt", usual) fails Refusal.in_use
  _ = take first
  expect saved().is_empty()
}

test "a file may grow under a run, but once it's been cut, nothing more is added" {
  save(10)
  var file = HuntFile.open("hunt", usual)
  other = io.open_to_write("hunt")
  other.add("Done 4 of 8 primes.\n")
  file.add(Range.up_to(20), [])

  whole = io.read("hunt")
  other.resize(whole.size - 1)
  expect file.add(Range.up_to(30), []) fails Refusal.changed
  other.add("\n")
  expect file.add(Range.up_to(30), []) fails Refusal.changed
  expect io.read("hunt") == whole
}

test "a run notices that another file has taken its name" {
  file = HuntFile.open("hunt", usual)
  io.rename("hunt", "hunt.old")
  expect file.check() fails io.Error { reason: :missing, .. }
  io.copy_file("hunt.old", "hunt")
  expect file.check() fails Refusal.changed
}
