// Product trees with a leaf for each prime. A node's value is the product of a run of small terms.
// A tree keeps only the levels that it's told to, and recomputes any other node from its terms.
import ./limbs { Limb, limb_bits }
import ./multiplication { multiply_into }
import ./sieve { Prime }
import ./workspace { Side }

// A product of up to this many limbs is built up a limb at a time, and a longer one from halves.
const max_direct_size = 12

// In the tree of factors, a prime's leaf is the product of the numbers from it up to the next
// prime, which isn't included. In the tree of squares, it's the prime's square.
pub type Kind = factors | squares

// The nodes at one depth share the primes out as evenly as they can.
pub data Node { depth: Size, index: Size }

pub const root = Node { depth: 0, index: 0 }

pub fn Node.left(self) -> Node { Node { depth: @depth + 1, index: 2 * @index } }
pub fn Node.right(self) -> Node { Node { depth: @depth + 1, index: 2 * @index + 1 } }

pub fn Node.child(self, side: Side) -> Node {
  if side is :left { @left() } else { @right() }
}

pub fn Node.left_sibling(self) -> Node? {
  if @index % 2 == 1 { Node { ..self, index: @index - 1 } } else { none }
}

// Returns the node's leftmost descendant at a depth.
fn Node.first_at(self, depth: Size) -> Node { Node { depth, index: @index << (depth - @depth) } }

// Returns the position of the node's first prime, and that of the first one after it.
pub fn Node.leaves(self, prime_count: Size) -> (Size, Size) {
  (Int((i128(@index) * prime_count) >> @depth), Int((i128(@index + 1) * prime_count) >> @depth))
}

// Positions in a tree's sequence of terms. A factor's position is the factor itself, and the
// squares' terms are the primes, each of them twice.
data Span { start: Size, end: Size } where start <= end

pub type TermBits = Int where 1 <= it <= limb_bits

// Which levels of a tree to keep: `count` of them from `top_depth` down, with `size` limbs for
// each.
pub data Levels { top_depth: Size, count: Size, size: Int }

pub type ProductTree {
  kind: Kind,
  primes: [Prime],
  pub readonly term_bits: TermBits,
  lowest_depth: Int = -1,  // This is the depth of kept[0], and each later level is one higher.
  kept: List<List<Limb>> = [],
}

pub fn ProductTree.new(kind: Kind, primes: [Prime]) -> ProductTree {
  require primes.size > 0

  ProductTree { kind, primes, term_bits: u64(primes[primes.size - 1]).bit_width() }
}

// Returns enough limbs for a product of this many terms, even if it's multiplied out from two parts
// that each round up to a whole limb.
pub fn room_for(term_count: Int, term_bits: TermBits) -> Int {
  term_count * term_bits / limb_bits + 2
}

// Returns how many limbs of workspace it takes to work out a product that has this much room.
pub fn work_needed(room: Int) -> Int { room + 2 + multiplication.work_needed(room) }

// Returns enough limbs for a level at this depth or above, in a tree of this many terms.
pub fn level_size(term_count: Int, term_bits: TermBits, depth: Size) -> Int {
  term_count * term_bits / limb_bits + (2 << depth)
}

// Builds the levels from the bottom up. The workspace has to be enough for their largest node.
pub fn ProductTree.keep(edit self, levels: Levels, edit work: [Limb]) {
  require @kept.is_empty()

  if levels.count == 0 { return }

  @lowest_depth = levels.top_depth + levels.count - 1
  for depth in reverse levels.top_depth..@lowest_depth + 1 {
    var level = List<Limb>.filled(levels.size, 0)
    needed = work_needed(@widest_room(depth))
    @build_below(root, depth, needed, edit level[@slot_start(root.first_at(depth))..], edit work)
    @kept.push(level)
  }
}

pub fn ProductTree.prime_count(self, node: Node) -> Size {
  (first, end) = node.leaves(@primes.size)
  end - first
}

pub fn ProductTree.room(self, node: Node) -> Size { @span_room(@span(node)) }

// Sets `out` to the node's value.
pub fn ProductTree.load(self, node: Node, edit out: [Limb], edit work: [Limb]) {
  if @stored(node) is some(value) {
    limbs.assign(edit out, value)
  } else {
    @multiply_terms(@span(node), edit out, edit work)
  }
}

// Calls `use` with numbers whose product is the node's value, and with the workspace that's left.
// None of them has more than `max_size` limbs, so a node never has to be held whole.
pub fn ProductTree.each_piece(
  self,
  node: Node,
  max_size: Size,
  edit work: [Limb],
  use: fn([Limb], edit [Limb]),
) {
  require max_size >= 3

  if @stored(node) is some(value) and value.size <= max_size { return use(value, edit work) }

  if node.depth < @lowest_depth {
    @each_piece(node.left(), max_size, edit work, use)
    @each_piece(node.right(), max_size, edit work, use)
    return
  }

  span = @span(node)
  max_terms = (max_size - 2) * limb_bits / @term_bits
  for start in span.start..span.end by max_terms {
    piece = Span { start, end: min(start + max_terms, span.end) }
    room = @span_room(piece)
    @multiply_terms(piece, edit work[..room], edit work[room..])
    use(work[..room], edit work[room..])
  }
}

// Returns the node's value, or none if its level was dropped.
fn ProductTree.stored(self, node: Node) -> [Limb]? {
  level = try @kept.get(@lowest_depth - node.depth)
  start = @slot_start(node)
  level[start..start + @room(node)]
}

// Each node's place in its level follows from the terms before it, so there's no table of them.
fn ProductTree.slot_start(self, node: Node) -> Size {
  @span(node).start * @term_bits / limb_bits + 2 * node.index
}

fn ProductTree.widest_room(self, depth: Size) -> Size {
  var widest = 0
  for index in 0..1 << depth { widest = max(widest, @room(Node { depth, index })) }
  widest
}

// Builds the nodes at this depth that are below `ancestor`. `slots` starts at the first of them.
fn ProductTree.build_below(
  self,
  ancestor: Node,
  depth: Size,
  needed: Int,
  edit slots: [Limb],
  edit work: [Limb],
) {
  if ancestor.depth == depth {
    return @build(ancestor, edit slots[..@room(ancestor)], edit work)
  }

  first = ancestor.first_at(depth)
  split = @slot_start(ancestor.right().first_at(depth)) - @slot_start(first)
  workspace.on_both_sides(edit slots, split, edit work, needed, (side, edit part, edit share) => {
    @build_below(ancestor.child(side), depth, needed, edit part, edit share)
  })
}

fn ProductTree.build(self, node: Node, edit out: [Limb], edit work: [Limb]) {
  if @stored(node.left()) is some(left) and @stored(node.right()) is some(right) {
    multiply_into(edit out, left, right, edit work)
  } else {
    @multiply_terms(@span(node), edit out, edit work)
  }
}

fn ProductTree.span(self, node: Node) -> Span {
  (first, end) = node.leaves(@primes.size)
  Span { start: @position(first), end: @position(end) }
}

// Returns where a leaf's terms start. The last prime has no factors, as no factorial needs them.
fn ProductTree.position(self, leaf: Size) -> Size {
  match @kind {
    :factors => @primes[min(leaf, @primes.size - 1)]
    :squares => 2 * leaf
  }
}

fn ProductTree.term(self, position: Size) -> Limb {
  match @kind {
    :factors => position
    :squares => @primes[position / 2]
  }
}

fn ProductTree.span_room(self, span: Span) -> Size { room_for(span.end - span.start, @term_bits) }

fn ProductTree.multiply_terms(self, span: Span, edit out: [Limb], edit work: [Limb]) {
  if @span_room(span) <= max_direct_size { return @multiply_directly(span, edit out) }

  middle = (span.start + span.end) / 2
  (left, right) = (Span { ..span, end: middle }, Span { ..span, start: middle })
  split = @span_room(left)
  end = split + @span_room(right)
  @multiply_terms(left, edit work[..split], edit work[split..])
  @multiply_terms(right, edit work[split..end], edit work[end..])
  multiply_into(edit out, work[..split], work[split..end], edit work[end..])
}

fn ProductTree.multiply_directly(self, span: Span, edit out: [Limb]) {
  limbs.assign(edit out, [1])
  var size = 1
  terms_per_limb = limb_bits / @term_bits
  for start in span.start..span.end by terms_per_limb {
    var factor = 1
    for position in start..min(start + terms_per_limb, span.end) { factor *= @term(position) }
    top = limbs.scale(edit out[..size], factor)
    if top != 0 {
      out[size] = top
      size += 1
    }
  }
}
