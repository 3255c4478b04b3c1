// The file that a hunt is saved in. It's only ever added to, so no run can lose another's work.
//
// Other programs can still change it, so a run looks at it:
//
//     When                          At what              By
//     before each line              its contents         `check_before_adding`
//     after each line               a cut just then      `add_watching_for_cut`
//     after each sync               its name             `check_name`
//     before and after the table    name and contents    `check`
import io
import ./heading { Heading }
import ./range { Range }
import ./records { Record, max_line_bytes }
import ./settings { Settings }
import ./wilson { Listing }

const buffer_bytes = 2 * max_line_bytes

// This is for the buffer, and for the copies of a line that's being read or written.
pub const bytes_needed = buffer_bytes + 6 * max_line_bytes

pub type Refusal = not_a_hunt | in_use | changed

pub Refusal is Shown {
  fn text(self) -> Text {
    match self {
      :not_a_hunt => "it isn't a saved hunt, or its first line is damaged"
      :in_use => "another run is using it"
      :changed => "it was cut short or written over during this run"
    }
  }
}

// No other run can open it until this is unlocked or dropped.
pub type HuntFile {
  path: Path,
  file: io.File,
  pub readonly settings: Settings,  // These are this run's.
  began: Settings,                  // These are the heading's.
  first_line: List<u8>,
  size: Size,                 // This is how long the run left it.
  has_changed: Bool = false,  // Once one core has seen a change, the others all fail too.
}

// Starts a new hunt if the file is missing or empty.
pub fn HuntFile.open(path: Path, settings: Settings) -> HuntFile {
  claim if succeeds { result.settings == settings }

  // A file that's refused is left as it was, and so is one that this run hasn't locked.
  claim if fails Refusal(_) { io.File.add never called }
  claim before io.File.add(_, _) { io.File.lock returned _ }

  file = io.open_to_write(path)
  if file.stat().kind is not :file { fail Refusal.not_a_hunt }
  file.lock(wait: 0s) catch io.Error { reason: :busy, .. } { fail Refusal.in_use }

  (began, first_line) = open_heading(file, settings)
  end_last_record(file, began)
  HuntFile { path, file, settings, began, first_line, size: file.size() }
}

// Returns the settings that the hunt began with, and its first line as that's left in the file.
fn open_heading(file: io.File, own: Settings) -> (Settings, List<u8>) {
  var start = List.filled(max_line_bytes, u8(0))
  start.truncate(file.read_at(0, edit start))
  match Heading.read(start, own) else fail Refusal.not_a_hunt {
    :whole(began, size) | :one_byte_wrong(began, size) => (began, copy start[..size])
    :cut_short(began, size) => {
      line = heading.line_for(began).into_bytes()
      file.add(line[size..])
      (began, line)
    }
  }
}

// A record counts even without its line break, but not once the output has been added to its line.
fn end_last_record(file: io.File, began: Settings) {
  var tail = List.filled(max_line_bytes, u8(0))
  size = file.read_at(max(0, file.size() - max_line_bytes), edit tail)
  (_, some(line)) = tail[..size].cut_last('\n') else return
  if Record.read(line, began) is not none { file.add("\n") }
}

// Returns a second handle, so that one core can wait for the disk while another adds a line. It
// only reads, since otherwise the runtime prints its own messages when a removed file is synced.
pub fn HuntFile.open_to_sync(self) -> io.File { io.open(@path) }

// Passes over any line that's damaged, so that its work is done again.
pub fn HuntFile.each_record(self, use: fn(Record)) {
  var buffer = List.filled(buffer_bytes, u8(0)), at = 0
  loop {
    size = @file.read_at(at, edit buffer)
    if size == 0 { return }

    whole = if buffer[..size].find_last('\n') is some(last) { last + 1 } else { size }
    for line in buffer[..whole].split('\n') {
      if Record.read(line, @began) is some(record) { use(record) }
    }

    at += whole
  }
}

// Records that a range has been searched with this run's settings.
pub fn HuntFile.add(edit self, range: Range, listings: [Listing]) {
  listed_within = @settings.listed_within()
  records.split(range, listed_within, listings, record => {
    @check_before_adding()

    // The first line break ends whatever a kill or a full disk left unfinished.
    was_cut = @add_watching_for_cut("\n{record.line(@began)}\n")

    // The line is written either way, so it's the next look at the contents that fails.
    if was_cut { @has_changed = true }
  })
}

fn HuntFile.check_before_adding(edit self) {
  size = @file.size()
  if not @has_contents(size) {
    @has_changed = true
    fail Refusal.changed
  }

  @size = size
}

// Returns true if the file was cut just as the text was written. That fills it out to the same size
// with zeros, so only the byte before the text shows it.
fn HuntFile.add_watching_for_cut(edit self, text: Str) -> Bool {
  last_at = @size - 1
  last = @file.read_exact(last_at, 1)
  @file.add(text)
  @size += text.size
  @file.read_exact(last_at, 1) != last
}

// Fails if the next run mightn't find all of this one's work.
pub fn HuntFile.check(self) {
  @check_name()
  if not @has_contents(@file.size()) { fail Refusal.changed }
}

// Fails if the file has been removed, renamed or replaced.
pub fn HuntFile.check_name(self) {
  named = io.stat(@path) else fail @file.error(:missing)
  if not named.is_same_file(@file.stat()) { fail Refusal.changed }
}

// Returns whether the file, which now has this size, still seems to have all that the run left in
// it. It may have grown, since the output can be added to it.
fn HuntFile.has_contents(self, size: Size) -> Bool {
  size >= @size and @file.read_exact(0, @first_line.size) == @first_line and not @has_changed
}

pub fn HuntFile.unlock(self) { @file.unlock() }
