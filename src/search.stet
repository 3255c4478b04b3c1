// A whole search, from the sieve to the primes that are listed.
import parallel
import ./findings { Findings }
import ./plan { Plan }
import ./remainder_tree
import ./results { Results }
import ./room { Frame, Tools }
import ./shape { Shape }
import ./sieve { Sieve, Span }
import ./wilson { Distance }

type Worker { frames: List<Frame>, tools: Tools, found: Findings }

// The last blocks are the slowest, so they're handed out first.
type Agenda { waiting: Size, idle: List<Worker>, results: Results }

// A job has no worker if none was idle, and then makes one on its own core.
type Job { block: Size, worker: Worker? }
type Finished { block: Size, worker: Worker }

// Tests every prime, and lists those whose quotient is within `near` of zero.
pub fn run(chosen: Plan, near: Distance) -> Results {
  claim result.range == chosen.range and result.near == near

  // Every prime in the range is tested, once, and nothing else is.
  claim findings.primes_of(results.tested_in(result.parts)) == chosen.range.primes()

  table = Sieve.new(chosen.range.limit)
  odd_count = table.count(chosen.range.span())
  spans = chosen.shape.blocks(table, chosen.range.span(), odd_count)

  // The budget was planned before the sieve, from bounds that aren't proved here.
  if not chosen.has_room_for(odd_count + Int(chosen.range.has(2)), spans.size) {
    panic("there are more primes or blocks than the budget allowed for")
  }

  var agenda = parallel.work_through(
    Agenda { waiting: spans.size, idle: [], results: Results.new(chosen.range, near, spans.size) },
    at_once: chosen.workers,
    next: (edit plans) => plans.next(),
    run: (take job) => job.run(table, spans, chosen.shape, near),
    finish: (edit plans, take finished) => plans.add(finished),
  )

  // Proofs don't follow the cores, so this checks that every block came back from them.
  found = take agenda.results
  if found.range != chosen.range or found.near != near or not found.is_complete(table) {
    panic("a block wasn't searched")
  }

  found
}

fn Agenda.next(edit self) -> Job? {
  if @waiting == 0 { return none }

  @waiting -= 1
  Job { block: @waiting, worker: @idle.pop() }
}

fn Agenda.add(edit self, take finished: Finished) {
  @results.put(finished.block, finished.worker.found)
  @idle.push(take finished.worker)
}

fn Job.run(take self, table: Sieve, spans: [Span], shape: Shape, near: Distance) -> Finished {
  var worker = take @worker else Worker.new(shape)
  worker.search(table, spans[@block], shape, near)
  Finished { block: @block, worker }
}

fn Worker.new(shape: Shape) -> Worker {
  Worker {
    frames: room.frames(shape),
    tools: Tools.new(shape),
    found: Findings.new(shape.block_primes()),
  }
}

fn Worker.search(edit self, table: Sieve, span: Span, shape: Shape, near: Distance) {
  claim @found.span == span and @found.near == near
  claim never allocates

  @found.restart(span.start, near)
  remainder_tree.search(table, span, shape, edit @frames, edit @tools, edit @found)
}
