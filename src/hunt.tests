import system { FakeDisk }
import ./plan { Budget }
import ./settings { Settings }
import ./slow

with Fs, Disk, FileInfo, FileControl = FakeDisk.new()

const everything = Settings { near: 10, all: true }

fn plan_for(range: Range) -> Plan { Budget.new(range, 1 << 30, is_saved: true).plan(4, :fused) }

fn listings_of_run(chosen: Plan) -> List<Listing> {
  run(chosen, HuntFile.open("hunt", everything), false).0.parts[1].listings
}

test "cores that save at the same time lose none of each other's work" {
  chosen = plan_for(Range { from: 7000, limit: 7400 })
  expected = slow.residues(7000, 7400).map(((prime, residue)) => Listing.new(prime, residue))
  found = simulate(only: [], () => listings_of_run(chosen))
  expect chosen.workers == 4 and found == expected

  saved = io.read("hunt")
  expect listings_of_run(chosen) == expected and io.read("hunt") == saved
}

test "one failed write stops all the cores" {
  chosen = plan_for(Range { from: 7000, limit: 12_000 })
  file = HuntFile.open("hunt", everything)
  Disk.write_at.answer_next(:failed(:full))
  expect run(chosen, file, false) fails io.Error { reason: :full, .. }

  var pieces = 0
  HuntFile.open("hunt", everything).each_record(_ => { pieces += 1 })
  expect pieces < chosen.workers
}
