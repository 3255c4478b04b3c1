// The first line of a saved hunt, which has the settings that the hunt began with.
//
//     %wilson-hunt 1 --near 0 CHECKSUM
//     %wilson-hunt 1 --near 10 --all CHECKSUM
//
// It's read by guessing its settings, and comparing it with the line that those would write. A
// wrong guess has another checksum, so it's far more than one byte off.
import crc
import ./settings { Settings }
import ./wilson { Distance }

// The number is the format's version.
const before_near = "%wilson-hunt 1 --near "

// A guess only looks at the digits of --near, the space after them and the dash of any --all.
const guessed_bytes = "0123456789 -"
const guessed_size = "{Int.max_value()} -".size

// Each case has the settings that the hunt began with, and the line's size in the file.
pub type Heading =
  | whole(began: Settings, size: Size)
  | one_byte_wrong(began: Settings, size: Size)
  | cut_short(began: Settings, size: Size)  // A kill or a full disk can leave this, even empty.

pub fn line_for(began: Settings) -> Text {
  text = "{before_near}{began.near}{if began.all { " --all" } else { "" }}"
  "{text} {checksum(0, text)}\n"
}

pub fn checksum(seed: u64, text: [u8]) -> Text { crc.crc64(seed, text).hex(16) }

// Returns none unless a file that starts with these bytes is a hunt. A line that's cut short may
// suit many settings, and then it gets the run's own if they're among those.
pub fn Heading.read(start: [u8], own: Settings) -> Heading? {
  if compare(start, own) is some(heading) { return heading }
  if guess(start) is some(named) and compare(start, named) is some(heading) { return heading }

  // The wrong byte may have misled the guess, so this tries each way to mend those that it saw.
  for at in before_near.size..min(start.size, before_near.size + guessed_size) {
    var mended = copy start.first_items(before_near.size + guessed_size)
    for byte in guessed_bytes.bytes {
      mended[at] = byte
      if guess(mended) is some(named) and compare(start, named) is some(heading) { return heading }
    }
  }

  none
}

// Returns the settings that the line seems to name. It may end anywhere after their first digit.
fn guess(start: [u8]) -> Settings? {
  (digits, rest) = (try start.slice(before_near.size, start.size)).cut(' ')
  near = try Distance.of(try digits.to_int())
  Settings { near, all: rest is some(next) and next.starts_with("-") }
}

// Returns none if the file can't have begun with these settings.
fn compare(start: [u8], began: Settings) -> Heading? {
  written = line_for(began)
  if start.size < written.size {
    return if written.bytes.starts_with(start) { :cut_short(began, start.size) } else { none }
  }

  // CR LF doesn't count as a wrong byte, but a CR without its LF does.
  line = if start[written.size - 1] == '\r' { written.replace("\n", "\r\n") } else { written }
  var wrong = 0
  for at, byte in line.bytes { wrong += Int(start.get(at) != byte) }
  match wrong {
    0 => :whole(began, line.size)
    1 => :one_byte_wrong(began, min(line.size, start.size))
    else => none
  }
}
