// Cuts what's left of a saved hunt into pieces for the cores.
//
// A piece is part of a block, and has to go through its whole factorial however few primes it has.
// So it takes in saved primes, and tests them again, wherever that's quicker than leaving them out.
import ./coverage { Coverage }
import ./plan { Plan }
import ./search { Layout }
import ./sieve { Sieve, Span }

// A smaller piece than this takes longer, since its arithmetic is in such short steps.
const min_primes = 32

// No piece is cut for more than `share` of the `unsaved` primes, which are those that no piece has
// yet. `rest` is what's left of the last block that was begun.
pub type Cutter { share: Size, unsaved: Size, waiting: Size, rest: Span }

// Cutting the gaps into a share for each core lets a short extension use them all. But it makes
// more pieces, so it's only done if that doesn't take longer.
pub fn Cutter.new(chosen: Plan, layout: Layout, covered: Coverage) -> Cutter {
  unsaved = layout.prime_count - covered.count - Int(covered.lacks(2))
  whole = Cutter {
    share: unsaved,
    unsaved,
    waiting: layout.blocks.size,
    rest: Span { start: 0, end: 0 },
  }

  share = max(min_primes, unsaved.ceil_div(chosen.workers))
  if share >= min(unsaved, chosen.shape.block_primes()) { return whole }

  shared = Cutter { ..whole, share }
  is_quicker = shared.time_on(chosen.workers, layout, covered)
    <= whole.time_on(chosen.workers, layout, covered)
  if is_quicker { shared } else { whole }
}

// The last blocks are the slowest, so they're cut up first.
pub fn Cutter.next(edit self, layout: Layout, covered: Coverage) -> Span? {
  while @unsaved > 0 {
    if @first_gaps(layout.table, covered) is some(gaps) {
      piece = widened(layout.table, gaps, layout.blocks[@waiting])
      for prime in layout.table.primes(Span { ..gaps, end: piece.end }) {
        @unsaved -= Int(covered.lacks(prime))
      }

      @rest.start = piece.end
      return piece
    }

    @waiting -= 1
    @rest = layout.blocks[@waiting]
  }

  none
}

// Returns the next gap, joined to as many of those after it as saves the most time. So a block
// never takes longer than it would whole, or with a piece for each gap.
fn Cutter.first_gaps(self, table: Sieve, covered: Coverage) -> Span? {
  var best = try covered.first_gap(table, @rest, @share), best_saving = 0.0
  var end = best.end, in_gaps = table.count(best), in_all = in_gaps, time_apart = time_for(in_gaps)
  while in_gaps < @share {
    gap = covered.first_gap(table, Span { ..@rest, start: end }, @share - in_gaps) else break
    in_gaps += table.count(gap)
    in_all += table.count(Span { start: end, end: gap.end })
    time_apart += time_for(table.count(gap))
    end = gap.end

    saving = time_apart - time_for(in_all)
    if saving > best_saving { (best.end, best_saving) = (end, saving) }
  }

  best
}

// Gives a small piece the primes after it, or at the block's end those before it.
fn widened(table: Sieve, piece: Span, block: Span) -> Span {
  end = max(piece.end, table.skip(Span { ..block, start: piece.start }, min_primes))
  if end < block.end { return Span { ..piece, end } }

  start = table.skip(block, max(0, table.count(block) - min_primes))
  Span { start: min(start, piece.start), end }
}

// Returns how long the pieces would take, if each went to the first core that was free.
fn Cutter.time_on(self, core_count: Size, layout: Layout, covered: Coverage) -> F64 {
  var trial = copy self, times = List.filled(core_count, 0.0)
  while trial.next(layout, covered) is some(piece) {
    free = times.find_min_by(time => time) else panic("a plan has no cores")
    times[free] += time_for(layout.table.count(piece))
  }

  times.max() else panic("a plan has no cores")
}

// Returns roughly how long a piece takes, compared with others nearby. This was fitted to timings
// from 10,000,000 to 1,000,000,000, of up to 131,072 primes.
fn time_for(prime_count: Size) -> F64 { 128.0 + F64(max(prime_count, min_primes)).pow(2.0 / 3.0) }
