// The file that a hunt is saved in. It's only ever added to, so no run can lose another's work.
import io
import ./range { Range }
import ./records { Record, Settings, max_line_bytes }
import ./wilson { Listing }

const buffer_bytes = 2 * max_line_bytes

// This is for the buffer, and for the copies of a line that's being read or written.
pub const bytes_needed = buffer_bytes + 6 * max_line_bytes

pub type Refusal = not_a_hunt | in_use | changed

pub Refusal is Shown {
  fn text(self) -> Text {
    match self {
      :not_a_hunt => "it isn't a saved hunt, or its first line is damaged"
      :in_use => "another run is using it"
      :changed => "it was cut short or written over during this run"
    }
  }
}

// No other run can open it until this is unlocked or dropped, but other programs can change it.
// `settings` are this run's, and `began` are the heading's.
pub type HuntFile {
  path: Path,
  file: io.File,
  reader: io.File,
  pub readonly settings: Settings,
  began: Settings,
  first_line: List<u8>,
  pub left: Left,
}

// How this run left the file. While the cores share that, they keep this behind their lock.
pub type Left { size: Size, has_changed: Bool = false }

// Starts a new hunt if the file is missing or empty.
pub fn HuntFile.open(path: Path, settings: Settings) -> HuntFile {
  claim if succeeds { result.settings == settings }

  // A file that's refused is left as it was, and so is one that this run hasn't locked.
  claim if fails Refusal(_) { io.File.add never called }
  claim before io.File.add(_, _) { io.File.lock returned _ }

  file = io.open_to_write(path)
  if file.stat().kind is not :file { fail Refusal.not_a_hunt }
  file.lock(wait: 0s) catch io.Error { reason: :busy, .. } { fail Refusal.in_use }

  var start = List.filled(max_line_bytes, u8(0))
  size = file.read_at(0, edit start)
  start.truncate(size)

  // A kill or a full disk may have left only part of the heading, perhaps for other settings.
  began = if Settings.of_cut_heading(start, settings) is some(named) {
    file.add(named.heading().bytes[start.size..])
    start = named.heading().into_bytes()
    named
  } else {
    Settings.read(start) else fail Refusal.not_a_hunt
  }

  end_last_record(file, began)
  left = Left { size: file.size() }
  HuntFile {
    path,
    file,
    reader: io.open(path),
    settings,
    began,
    first_line: copy began.first_line(start),
    left,
  }
}

// A record counts even without its line break, but not once the output has been added to its line.
fn end_last_record(file: io.File, began: Settings) {
  var tail = List.filled(max_line_bytes, u8(0))
  size = file.read_at(max(0, file.size() - max_line_bytes), edit tail)
  (_, some(line)) = tail[..size].cut_last('\n') else return
  if Record.read(line, began) is not none { file.add("\n") }
}

// Passes over any line that's damaged, so that its work is done again.
pub fn HuntFile.each_record(self, use: fn(Record)) {
  var buffer = List.filled(buffer_bytes, u8(0)), at = 0
  loop {
    size = @file.read_at(at, edit buffer)
    if size == 0 { return }

    whole = if buffer[..size].find_last('\n') is some(last) { last + 1 } else { size }
    for line in buffer[..whole].split('\n') {
      if Record.read(line, @began) is some(record) { use(record) }
    }

    at += whole
  }
}

// Records that a range has been searched with this run's settings. The cores have to take turns to
// call this.
pub fn HuntFile.add(self, edit left: Left, range: Range, listings: [Listing]) {
  near = @settings.listed_within()

  // The first line break ends whatever a kill or a full disk left unfinished.
  records.split(range, near, listings, record => @add_line(edit left, "\n{record.line(@began)}\n"))
}

fn HuntFile.add_line(self, edit left: Left, line: Str) {
  @check_contents(edit left)

  // If the file is cut just as this is written, it's filled out to the same size with zeros.
  last_at = left.size - 1
  last = @file.read_exact(last_at, 1)
  @file.add(line)
  left.size += line.size
  left.has_changed = @file.read_exact(last_at, 1) != last
}

// If a removed file is synced through a handle that can write, the runtime prints its own messages.
pub fn HuntFile.sync(self) {
  @reader.sync()
  @check_name()
}

// Fails if the next run mightn't find all of this one's work.
pub fn HuntFile.check(self) {
  var left = copy @left
  @check_name()
  @check_contents(edit left)
}

fn HuntFile.check_name(self) {
  named = io.stat(@path) else fail @file.error(:missing)
  if not named.is_same_file(@file.stat()) { fail Refusal.changed }
}

// The file may have grown, since the output can be added to it. Once one core has seen a change,
// the others all fail too.
fn HuntFile.check_contents(self, edit left: Left) {
  size = @file.size()
  if size < left.size or @file.read_exact(0, @first_line.size) != @first_line {
    left.has_changed = true
  }

  if left.has_changed { fail Refusal.changed }
  left.size = size
}

pub fn HuntFile.unlock(self) { @file.unlock() }
