// A whole search, from the sieve to the primes that are listed.
import cores
import ./findings { Findings }
import ./integers/processor { Fusing }
import ./plan { Plan }
import ./progress { Progress }
import ./remainder_tree
import ./results { Results }
import ./room { Frame, Tools }
import ./shape { Shape }
import ./sieve { Sieve, Span }
import ./wilson { Distance }

// The primes that a search has to test, which all the cores read. 2 isn't in any of the blocks.
pub data Layout { table: Sieve, prime_count: Size, blocks: List<Span> }

pub type Worker { frames: List<Frame>, tools: Tools, pub readonly found: Findings }

// The last blocks are the slowest, so they're handed out first.
type BlockQueue { waiting: Size, results: Results, progress: Progress }

locked port Blocks = BlockQueue { next, add, take_results }

// Tests every prime, and lists those whose quotient is within `listed_within` of zero.
pub fn run(chosen: Plan, listed_within: Distance, shows_progress: Bool = false) -> Results {
  claim result.range == chosen.range and result.listed_within == listed_within

  // Every prime in the range is tested, once, and nothing else is.
  claim findings.primes_of(results.tested_in(result.parts)) == chosen.range.primes()

  layout = Layout.new(chosen)
  var progress = Progress.start(shows_progress, 0, layout.prime_count)
  only_two = Results.new(chosen.range, listed_within, layout.blocks.size)
  if chosen.range.has(2) { progress.add(1) }

  found = with Blocks = BlockQueue { waiting: layout.blocks.size, results: only_two, progress } {
    cores.each(chosen.workers, _ => {
      var worker = Worker.new(chosen.shape, chosen.fusing)
      while Blocks.next() is some(block) {
        worker.search(layout.table, layout.blocks[block], chosen.shape, listed_within)
        Blocks.add(block, worker.found)
      }
    })

    Blocks.take_results()
  }

  // Proofs don't follow the cores, so this checks that every block came back from them.
  if found.range != chosen.range
      or found.listed_within != listed_within
      or not found.is_complete(layout.table) {
    panic("a block wasn't searched")
  }

  found
}

pub fn Layout.new(chosen: Plan) -> Layout {
  table = Sieve.new(chosen.range.limit)
  odd_count = table.count(chosen.range.span())
  blocks = chosen.shape.blocks(table, chosen.range.span(), odd_count)
  prime_count = odd_count + Int(chosen.range.has(2))

  // The budget was planned before the sieve, from bounds that aren't proved here.
  if not chosen.has_room_for(prime_count, blocks.size) {
    panic("there are more primes or blocks than the budget allowed for")
  }

  Layout { table, prime_count, blocks }
}

fn BlockQueue.next(edit self) -> Size? {
  if @waiting == 0 { return none }

  @waiting -= 1
  @waiting
}

fn BlockQueue.add(edit self, block: Size, found: Findings) {
  @results.put(block, found)
  @progress.add(found.count)
}

fn BlockQueue.take_results(edit self) -> Results {
  replace(edit @results, Results.new(@results.range, @results.listed_within, 0))
}

pub fn Worker.new(shape: Shape, fusing: Fusing) -> Worker {
  Worker {
    frames: room.frames(shape),
    tools: Tools.new(shape, fusing),
    found: Findings.new(shape.block_primes()),
  }
}

pub fn Worker.search(edit self, table: Sieve, span: Span, shape: Shape, listed_within: Distance) {
  claim @found.span == span and @found.listed_within == listed_within
  claim never allocates

  @found.restart(span.start, listed_within)
  remainder_tree.search(table, span, shape, edit @frames, edit @tools, edit @found)
}
