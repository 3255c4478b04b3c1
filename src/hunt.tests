import system { FakeDisk }
import ./plan { Budget }
import ./records { Settings }
import ./slow

with Fs, Disk, FileInfo, FileControl = FakeDisk.new()

const everything = Settings { near: 10, all: true }

fn plan_for(range: Range) -> Plan { Budget.new(range, 1 << 30, is_saved: true).plan(4) }

test "cores that save at the same time lose none of each other's work" {
  chosen = plan_for(Range { from: 7000, limit: 7400 })
  expected = slow.primes_up_to(7400)
    .filter(prime => prime >= 7000)
    .map(prime => Listing.new(prime, slow.residue(prime)))
  var file = HuntFile.open("hunt", everything)
  found = simulate(only: [], () => run(chosen, edit file, false))
  expect chosen.workers == 4 and found.parts[1].listings == expected

  saved = io.read("hunt")
  expect run(chosen, edit file, false).parts[1].listings == expected and io.read("hunt") == saved
}

test "one failed write stops all the cores" {
  chosen = plan_for(Range { from: 7000, limit: 12_000 })
  var file = HuntFile.open("hunt", everything)
  Disk.write_at.answer_next(:failed(:full))
  expect run(chosen, edit file, false) fails io.Error { reason: :full, .. }

  var pieces = 0
  file.each_record(_ => { pieces += 1 })
  expect pieces < chosen.workers
}

test "a short extension is shared among the cores" {
  layout = Layout.new(plan_for(Range.up_to(1_002_000)))
  var covered = Coverage.new(Range.up_to(1_002_000), layout.prime_count)
  covered.add(layout.table, Range.up_to(1_000_000), [])

  left = HuntFile.open("hunt", everything).left
  var agenda = Agenda.new(layout, covered, 4, false, left), sizes = List<Int>()
  while agenda.next(layout) is some(span) { sizes.push(layout.table.count(span)) }
  expect sizes == [38, 38, 38, 38]
}
