// A search that saves each piece as it's finished, and carries on from what's saved already.
import cores
import io
import ./coverage { Coverage }
import ./findings
import ./hunt_file { HuntFile, Left, Refusal }
import ./pieces { Cutter }
import ./plan { Plan }
import ./progress { Progress }
import ./range { Range }
import ./results { Results }
import ./search { Layout, Worker }
import ./sieve { Sieve, Span }
import ./wilson { Listing }

type Agenda { cutter: Cutter, covered: Coverage, progress: Progress, left: Left }

locked port Pieces = Agenda { next, write, mark_done, take_listings, file_left }

pub fn run(chosen: Plan, edit file: HuntFile, shows_progress: Bool) -> Results {
  claim if succeeds {
    result.range == chosen.range
      and result.near == old file.settings.listed_within()
      and findings.primes_of(results.tested_in(result.parts)) == chosen.range.primes()
  }

  // This covers what an earlier run wrote just before it was killed.
  file.sync()

  (layout, near) = (Layout.new(chosen), file.settings.listed_within())
  var covered = Coverage.new(chosen.range, layout.prime_count)
  file.each_record(record => {
    if record.for_run(near) is some(usable) {
      covered.add(layout.table, usable.range, usable.listings)
    }
  })

  lacks_two = covered.lacks(2)

  agenda = Agenda.new(chosen, layout, covered, shows_progress, file.left)
  listings = with Pieces = take agenda {
    if lacks_two {
      listed = [Listing.new(2, 1)].filter(two => two.verdict(near) is not :ordinary)
      save(file, layout.table, Range { from: 2, limit: 2 }, listed)
    }

    // If one core can't save its piece, the others are canceled, and stop at their next sync.
    cores.each(chosen.workers, _ => {
      var worker = Worker.new(chosen.shape, chosen.fusing)
      while Pieces.next(layout) is some(span) {
        worker.search(layout.table, span, chosen.shape, near)
        searched = Range { from: 2 * span.start + 1, limit: 2 * span.end - 1 }
        save(file, layout.table, searched, worker.found.listings())
      }
    })

    file.left = Pieces.file_left()
    Pieces.take_listings(layout)
  }

  file.check()

  Results.of_saved(chosen.range, near, layout.table, listings)
}

fn save(file: HuntFile, table: Sieve, searched: Range, listings: [Listing]) {
  // Work is only reported as done once it's on the disk.
  claim before io.File.sync(_) { Pieces.write(searched: searched) returned _ }
  claim before Pieces.mark_done(_, done, _) { done == searched and io.File.sync returned _ }

  Pieces.write(file, searched, listings)
  file.sync()
  Pieces.mark_done(table, searched, listings)
}

fn Agenda.new(
  chosen: Plan,
  layout: Layout,
  take covered: Coverage,
  shows_progress: Bool,
  left: Left,
) -> Agenda {
  Agenda {
    progress: Progress.start(shows_progress, covered.count, layout.prime_count),
    cutter: Cutter.new(chosen, layout, covered),
    covered,
    left,
  }
}

fn Agenda.next(edit self, layout: Layout) -> Span? { @cutter.next(layout, @covered) }

// This takes `edit self` so that only one core writes at a time.
fn Agenda.write(edit self, file: HuntFile, searched: Range, listings: [Listing])
    fails io.Error | Refusal {
  file.add(edit @left, searched, listings)
}

fn Agenda.file_left(self) -> Left { @left }

fn Agenda.mark_done(edit self, table: Sieve, searched: Range, listings: [Listing]) {
  before = @covered.count
  @covered.add(table, searched, listings)
  @progress.add(@covered.count - before)
}

fn Agenda.take_listings(edit self, layout: Layout) -> List<Listing> {
  if @covered.count != layout.prime_count { panic("a piece wasn't searched") }
  @covered.take_listings()
}
