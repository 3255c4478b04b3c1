// A whole search, from the sieve to the primes that are listed.
import parallel
import ./plan { Plan }
import ./remainder_tree
import ./room { Frame, Tools }
import ./shape { Shape }
import ./sieve { Prime, Sieve, Span }
import ./wilson { Distance }

// The quotient gives the residue back, in half the space.
pub data Listing { prime: Prime, quotient: Int }

// The listings are in order, in a list for each block.
pub data Results { prime_count: Size, listings: List<List<Listing>> }

type Worker { frames: List<Frame>, tools: Tools, found: List<Listing> }

// The last blocks are the slowest, so they're handed out first.
type Agenda { waiting: Size, idle: List<Worker>, listings: List<List<Listing>> }

// A job has no worker if none was idle, and then makes one on its own core.
type Job { block: Size, worker: Worker? }
type Finished { block: Size, worker: Worker }

// Tests every prime, and lists those whose quotient is within `near` of zero.
pub fn run(chosen: Plan, near: Distance) -> Results {
  table = Sieve.new(chosen.limit)
  odd_count = table.count(table.span)
  spans = chosen.shape.blocks(table, odd_count)

  // 2 is the only prime that isn't in a block, so it has a list of its own.
  var listings = List<List<Listing>>.filled(1 + spans.size, [])
  if chosen.limit >= 2 { list_if_near(edit listings[0], 2, 1, near) }

  var agenda = parallel.work_through(
    Agenda { waiting: spans.size, idle: [], listings },
    at_once: chosen.workers,
    next: (edit plans) => plans.next(),
    run: (take job) => {
      var worker = take job.worker else Worker.new(chosen.shape)
      worker.search(table, spans[job.block], chosen.shape, near)
      Finished { block: job.block, worker }
    },
    finish: (edit plans, take finished) => plans.add(finished),
  )

  Results { prime_count: odd_count + Int(chosen.limit >= 2), listings: take agenda.listings }
}

fn Agenda.next(edit self) -> Job? {
  if @waiting == 0 { return none }

  @waiting -= 1
  Job { block: @waiting, worker: @idle.pop() }
}

fn Agenda.add(edit self, take finished: Finished) {
  @listings[1 + finished.block] = copy finished.worker.found[..]
  @idle.push(take finished.worker)
}

fn Worker.new(shape: Shape) -> Worker {
  var found = List<Listing>()
  found.reserve(shape.block_primes())
  Worker { frames: room.frames(shape), tools: Tools.new(shape), found }
}

fn Worker.search(edit self, table: Sieve, span: Span, shape: Shape, near: Distance) {
  @found.clear()
  edit found = @found
  remainder_tree.each_residue(table, span, shape, edit @frames, edit @tools, (prime, residue) => {
    list_if_near(edit found, prime, residue, near)
  })
}

fn list_if_near(edit listings: List<Listing>, prime: Prime, residue: i128, near: Distance) {
  if wilson.verdict(prime, residue, near) is not :ordinary {
    listings.push(Listing { prime, quotient: wilson.quotient(prime, residue) })
  }
}
