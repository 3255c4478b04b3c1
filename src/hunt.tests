import random
import system { FakeDisk }
import ./plan { Budget }
import ./records { Settings }
import ./slow

with Fs, Disk, FileInfo, FileControl = FakeDisk.new()

const everything = Settings { near: 10, all: true }

fn plan_for(range: Range) -> Plan { Budget.new(range, 1 << 30, is_saved: true).plan(4) }

test "cores that save at the same time lose none of each other's work" {
  chosen = plan_for(Range { from: 7000, limit: 7400 })
  expected = slow.primes_up_to(7400)
    .filter(prime => prime >= 7000)
    .map(prime => Listing.new(prime, slow.residue(prime)))
  var file = HuntFile.open("hunt", everything)
  found = simulate(only: [], () => run(chosen, edit file, false))
  expect chosen.workers == 4 and found.parts[1].listings == expected

  saved = io.read("hunt")
  expect run(chosen, edit file, false).parts[1].listings == expected and io.read("hunt") == saved
}

test "one failed write stops all the cores" {
  chosen = plan_for(Range { from: 7000, limit: 12_000 })
  var file = HuntFile.open("hunt", everything)
  Disk.write_at.answer_next(:failed(:full))
  expect run(chosen, edit file, false) fails io.Error { reason: :full, .. }

  var pieces = 0
  file.each_record(_ => { pieces += 1 })
  expect pieces < chosen.workers
}

test "a short extension is shared among the cores" {
  chosen = plan_for(Range.up_to(1_002_000))
  layout = Layout.new(chosen)
  var covered = Coverage.new(Range.up_to(1_002_000), layout.prime_count)
  covered.add(layout.table, Range.up_to(1_000_000), [])

  left = HuntFile.open("hunt", everything).left
  var agenda = Agenda.new(chosen, layout, covered, false, left), sizes = List<Int>()
  while agenda.next(layout) is some(span) { sizes.push(layout.table.count(span)) }
  expect sizes == [38, 38, 38, 38]
}

type Cores = Int where 1 <= it <= 16
type Bits = Int where 0 <= it <= 11

// This range's blocks are so small that a piece takes about as long whatever its size, unless it
// has under 16 primes, which takes longer. So a search's time goes by its rounds of pieces.
test "whatever the gaps, the pieces fill them in no more rounds than a fresh search takes" (
  core_count: Cores,
  saved_bits: Bits,
  gap_bits: Bits,
  seed: u32,
) {
  range = Range { from: 200_000, limit: 230_000 }
  chosen = Budget.new(range, 1 << 30, is_saved: true).plan(core_count)
  layout = Layout.new(chosen)
  primes = layout.table.primes(range.span()).list()
  var covered = Coverage.new(range, primes.size), rng = random.new(seed), at = 0
  while at < primes.size {
    last = min(at + rng.below(1 << saved_bits), primes.size - 1)
    covered.add(layout.table, Range { from: primes[at], limit: primes[last] }, [])
    at = last + 2 + rng.below(1 << gap_bits)
  }

  left = HuntFile.open("hunt", everything).left
  var agenda = Agenda.new(chosen, layout, covered, false, left), pieces = List<Span>()
  while agenda.next(layout) is some(piece) { pieces.push(piece) }
  expect pieces.size.ceil_div(chosen.workers) <= layout.blocks.size.ceil_div(chosen.workers)

  // Each fits a core's room, and has work of its own, in whichever order they finish.
  rng.shuffle(edit pieces)
  for piece in pieces {
    block = layout.blocks.first_where(
      block => block.start <= piece.start and piece.end <= block.end
    ) else panic("a piece isn't inside a block")
    expect layout.table.count(piece) >= min(16, layout.table.count(block))

    before = agenda.covered.count
    agenda.mark_done(
      layout.table,
      Range { from: 2 * piece.start + 1, limit: 2 * piece.end - 1 },
      [],
    )
    expect agenda.covered.count > before
  }

  expect agenda.covered.count == primes.size
}
