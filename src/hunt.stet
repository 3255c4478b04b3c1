// A search that saves each piece as it's finished, and carries on from what's saved already.
import cores
import io
import ./coverage { Coverage }
import ./findings
import ./hunt_file { HuntFile, Refusal }
import ./pieces { Cutter }
import ./plan { Plan }
import ./progress { Progress }
import ./range { Range }
import ./results { Results }
import ./search { Layout, Worker }
import ./sieve { Sieve, Span }
import ./wilson { Listing }

port Pieces {
  next(layout: Layout) -> Span?
  write(searched: Range, listings: [Listing]) fails io.Error | Refusal
  check_name() fails io.Error | Refusal
  mark_done(table: Sieve, searched: Range, listings: [Listing])
}

// What the cores share. The progress may be printed to FILE, so one lock has to cover them both.
locked type Hunt { file: HuntFile, covered: Coverage, cutter: Cutter, progress: Progress }

Hunt is Pieces {
  fn next(edit self, layout: Layout) -> Span? { @cutter.next(layout, @covered) }

  fn write(edit self, searched: Range, listings: [Listing]) fails Refusal | io.Error {
    @file.add(searched, listings)
  }

  fn check_name(self) { @file.check_name() }

  fn mark_done(edit self, table: Sieve, searched: Range, listings: [Listing]) {
    before = @covered.count
    @covered.add(table, searched, listings)
    @progress.add(@covered.count - before)
  }
}

// The cores have the file while they search, and it comes back with the results.
pub fn run(chosen: Plan, take file: HuntFile, shows_progress: Bool) -> (Results, HuntFile) {
  claim if succeeds {
    result.0.range == chosen.range
      and result.0.listed_within == old file.settings.listed_within()
      and findings.primes_of(results.tested_in(result.0.parts)) == chosen.range.primes()
  }

  to_sync = file.open_to_sync()

  // This covers what an earlier run wrote just before it was killed.
  to_sync.sync()
  file.check_name()

  (layout, listed_within) = (Layout.new(chosen), file.settings.listed_within())
  var covered = Coverage.new(chosen.range, layout.prime_count)
  file.each_record(record => {
    if record.for_run(listed_within) is some(usable) {
      covered.add(layout.table, usable.range, usable.listings)
    }
  })

  lacks_two = covered.lacks(2)
  progress = Progress.start(shows_progress, covered.count, layout.prime_count)
  cutter = Cutter.new(chosen, layout, covered)
  var hunt = Hunt { file, covered, cutter, progress }
  with Pieces = edit hunt {
    // 2 isn't in any piece, but it's saved like the others, so that later runs count it as done.
    if lacks_two {
      listed = results.listings_of_two(listed_within)
      save(to_sync, layout.table, Range { from: 2, limit: 2 }, listed)
    }

    // If one core can't save its piece, the others are canceled, and stop at their next sync.
    cores.each(chosen.workers, _ => {
      var worker = Worker.new(chosen.shape, chosen.fusing)
      while Pieces.next(layout) is some(span) {
        worker.search(layout.table, span, chosen.shape, listed_within)
        searched = Range { from: 2 * span.start + 1, limit: 2 * span.end - 1 }
        save(to_sync, layout.table, searched, worker.found.listings())
      }
    })
  }

  if hunt.covered.count != layout.prime_count { panic("a piece wasn't searched") }
  hunt.file.check()

  listings = hunt.covered.take_listings()
  (Results.of_saved(chosen.range, listed_within, layout.table, listings), take hunt.file)
}

fn save(to_sync: io.File, table: Sieve, searched: Range, listings: [Listing]) {
  // Work is only reported as done once it's on the disk.
  claim before io.File.sync(_) { Pieces.write(searched: searched) returned _ }
  claim before Pieces.mark_done(_, done, _) { done == searched and io.File.sync returned _ }

  Pieces.write(searched, listings)
  to_sync.sync()
  Pieces.check_name()
  Pieces.mark_done(table, searched, listings)
}
