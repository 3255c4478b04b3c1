import sim
import tasks
import ./plan { Budget }
import ./range { Range }
import ./sieve { Prime }
import ./slow
import ./wilson { any_distance }

fn residues_for(chosen: Plan) -> List<(Prime, i128)> { residues_in(run(chosen, any_distance)) }

fn residues_in(found: Results) -> List<(Prime, i128)> {
  listings = found.parts.flat_map(part => part.listings)
  expect found.prime_count() == listings.size
  listings.map(listing => (listing.prime, listing.residue()))
}

fn least_budget(limit: Int, extra_bytes: Int = 0) -> Budget {
  Budget.new(Range.up_to(limit), plan.min_bytes(Range.up_to(limit)) + extra_bytes)
}

// Real blocks have no levels until the limit is too high for the slow factorials. Small leaves make
// many more blocks than were planned for, so the table gets more room.
fn plan_with_small_leaves(range: Range, levels: Size, fusing: Fusing = :fused) -> Plan {
  chosen = Budget.new(range, 1 << 30).plan(4, fusing)
  Plan {
    ..chosen,
    table_bytes: 1 << 20,
    shape: Shape { ..chosen.shape, leaf_primes: 4, height: 4, has_trees: true, levels },
  }
}

test "every choice of levels gives the slow factorials' residues, on any processor" {
  fusing = each(Fusing.all)
  expected = slow.residues(0, 4000)
  for levels in 0..=4 {
    expect residues_for(plan_with_small_leaves(Range.up_to(4000), levels, fusing)) == expected
  }
}

test "the limits on both sides of a single leaf give the slow factorials' residues" {
  expect not Shape.new(Range.up_to(6709)).has_trees and Shape.new(Range.up_to(6710)).has_trees
  limit = each(6709, 6710)
  expect residues_for(least_budget(limit).plan(4, :fused)) == slow.residues(0, limit)
}

type SmallLimit = Int where 0 <= it <= 2500

test "any limit and budget give the slow factorials' residues" (limit: SmallLimit, extra: u16) {
  expected = slow.residues(0, limit)
  expect residues_for(least_budget(limit, extra).plan(4, :fused)) == expected
  expect residues_for(plan_with_small_leaves(Range.up_to(limit), extra % 5)) == expected
}

fn check_range(range: Range) {
  expected = slow.residues(range.from, range.limit)
  least = Budget.new(range, plan.min_bytes(range)).plan(4, :fused)
  expect residues_for(least) == expected
  expect residues_for(plan_with_small_leaves(range, range.limit % 5)) == expected
  expect sim.bytes_allocated(() => { _ = run(least, any_distance) }) <= least.bytes()
}

test "every range up to 14 has just its own primes" {
  for limit in 0..=14 {
    for from in 0..=limit { check_range(Range { from, limit }) }
  }
}

test "any range has just its own primes, with or without trees" (start: SmallLimit, width: u8) {
  from = 5 * start
  check_range(Range { from, limit: from + width })
}

test "only the primes that are near enough are listed, though all are counted" {
  found = run(Budget.new(Range.up_to(600), 1 << 20).plan(1, :fused), 1)
  expect found.prime_count() == 109
  expect found.parts.flat_map(part => part.listings).map(listing => listing.prime)
    == [2, 3, 5, 11, 13, 107, 563]
}

// This counts memory that's freed again too, so it's stricter than the budget.
test "a search allocates no more than its budget" {
  limit = each(0, 2, 100, 3000, 10_000, 160_000)
  budget = least_budget(limit, each(0, 30_000, 300_000))
  chosen = budget.plan(1, :fused)
  expect sim.bytes_allocated(() => { _ = run(chosen, any_distance) }) <= chosen.bytes()
  expect chosen.bytes() <= budget.bytes
}

test "a search keeps to its budget at any small limit, where rounding counts the most" (
  limit: SmallLimit,
) {
  chosen = least_budget(limit).plan(1, :fused)
  expect sim.bytes_allocated(() => { _ = run(chosen, any_distance) }) <= chosen.bytes()
}

test "results aren't complete while any block is missing" {
  chosen = plan_with_small_leaves(Range.up_to(300), 0)
  table = Sieve.new(300)
  spans = chosen.shape.blocks(table, table.span, table.count(table.span))
  missing = each(0..=spans.size)
  var found = Results.new(Range.up_to(300), 1, spans.size)
  var worker = Worker.new(chosen.shape, chosen.fusing)
  for block, span in spans {
    worker.search(table, span, chosen.shape, 1)
    if block != missing { found.put(block, worker.found) }
  }

  expect found.is_complete(table) == (missing == spans.size)
}

test "a search stops if its results mightn't fit in the plan" {
  chosen = Budget.new(Range.up_to(600), 1 << 20).plan(1, :fused)
  expect chosen.has_room_for(109, 1) and not chosen.has_room_for(1000, 1)
  sim.allow_panics(1)
  expect tasks.isolated(
    () => run(Plan { ..chosen, table_bytes: 1000 }, 1).prime_count()
  ) fails tasks.StopReport { .. }
}

fn check_worker_bytes(limit: Int) {
  lean = Shape.new(Range.up_to(limit))
  for levels in 0..=lean.height {
    shape = Shape { ..lean, levels }
    expect sim.bytes_allocated(() => { _ = Worker.new(shape, :fused) }) <= plan.worker_bytes(shape)
  }
}

test "a core allocates no more than its share, however many levels it keeps" {
  check_worker_bytes(each(0, 2, 6709, 6710, 1_000_000, (1 << 25) - 1, 1 << 25, 100_000_000))
}

type LargeLimit = Int where 0 <= it <= 5_000_000

test "a core keeps to its share at any limit" (limit: LargeLimit) { check_worker_bytes(limit) }

type Cores = Int where 1 <= it <= 5

// At each turn this takes a block if there's a free core and the choice is even, or else finishes
// any one.
test "cores that finish in any order give the same results" (core_count: Cores, choices: List<u8>) {
  chosen = plan_with_small_leaves(Range.up_to(400), 1)
  layout = Layout.new(chosen)
  var queue = BlockQueue {
    waiting: layout.blocks.size,
    results: Results.new(chosen.range, any_distance, layout.blocks.size),
    progress: Progress.start(false, 1, layout.prime_count),
  }

  var running = List<Size>(), worker = Worker.new(chosen.shape, chosen.fusing)
  for turn in 0..2 * layout.blocks.size {
    choice = choices.get(turn) else 0
    can_take = running.size < core_count and (running.is_empty() or choice % 2 == 0)
    if can_take and queue.waiting > 0 {
      running.push(queue.next() else panic("a block is waiting"))
      continue
    }

    block = running.remove(Int(choice / 2) % running.size)
    worker.search(layout.table, layout.blocks[block], chosen.shape, any_distance)
    queue.add(block, worker.found)
  }

  expect queue.next() is none
  expect residues_in(queue.results) == slow.residues(0, 400)
}

test "several cores need one worker each, however many blocks they search" {
  chosen = Budget.new(Range.up_to(160_000), 1 << 30).plan(each(2, 5), :fused)
  expect sim.bytes_allocated(() => { _ = run(chosen, any_distance) }) <= chosen.bytes()
}
