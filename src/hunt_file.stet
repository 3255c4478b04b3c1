// The file that a hunt is saved in. It's only ever added to, so no run can lose another's work.
import io
import ./range { Range }
import ./records { Record, Settings, max_line_bytes }
import ./wilson { Listing }

const buffer_bytes = 2 * max_line_bytes

// This is for the buffer, and for the copies of a line that's being read or written.
pub const bytes_needed = buffer_bytes + 6 * max_line_bytes

pub type Refusal = not_a_hunt | in_use

pub Refusal is Shown {
  fn text(self) -> Text {
    match self {
      :not_a_hunt => "it isn't a saved hunt, or its first line is damaged"
      :in_use => "another run is using it"
    }
  }
}

// No other run can open it until this is dropped. `settings` are this run's, and `began` are the
// heading's.
pub type HuntFile { file: io.File, pub readonly settings: Settings, began: Settings }

// Starts a new hunt if the file is missing or empty.
pub fn HuntFile.open(path: Path, settings: Settings) -> HuntFile {
  claim if succeeds { result.settings == settings }

  // A file that's refused is left as it was, and so is one that this run hasn't locked.
  claim if fails Refusal(_) { io.File.add never called }
  claim before io.File.add(_, _) { io.File.lock returned _ }

  file = io.open_to_write(path)
  if file.stat().kind is not :file { fail Refusal.not_a_hunt }
  file.lock(wait: 0s) catch io.Error { reason: :busy, .. } { fail Refusal.in_use }

  var start = List.filled(max_line_bytes, u8(0))
  size = file.read_at(0, edit start)
  start.truncate(size)

  // A kill or a full disk may have left only part of the heading, perhaps for other settings.
  began = if Settings.of_cut_heading(start, settings) is some(named) {
    file.add(named.heading().bytes[start.size..])
    named
  } else {
    Settings.read(start) else fail Refusal.not_a_hunt
  }

  // This also covers what an earlier run wrote just before it was killed.
  file.sync()
  HuntFile { file, settings, began }
}

// Passes over any line that's damaged, so that its work is done again.
pub fn HuntFile.each_record(self, use: fn(Record)) {
  var buffer = List.filled(buffer_bytes, u8(0)), at = 0
  loop {
    size = @file.read_at(at, edit buffer)
    if size == 0 { return }

    whole = if buffer[..size].find_last('\n') is some(last) { last + 1 } else { size }
    for line in buffer[..whole].split('\n') {
      if Record.read(line, @began) is some(record) { use(record) }
    }

    at += whole
  }
}

// Records that a range has been searched with this run's settings. The cores have to take turns to
// call this.
pub fn HuntFile.add(self, range: Range, listings: [Listing]) {
  near = @settings.listed_within()

  // The first line break ends whatever a kill or a full disk left unfinished.
  records.split(range, near, listings, record => @file.add("\n{record.line(@began)}\n"))
}

pub fn HuntFile.sync(self) { @file.sync() }
