// The product tree of the squares of a block of primes. Only its top few levels are kept, so a node
// below those has to be built again, as the top of a tree of its own.
import ./integers/limbs { Limb }
import ./integers/product { Product }
import ./integers/workspace { Workspace }
import ./sieve { Sieve, Span }

// A span with `count` primes in it. The leaves have a height of zero.
pub data Node { span: Span, count: Size, height: Size }

// Returns the height that leaves no more than `leaf_count` primes in a leaf.
pub fn height_for(count: Size, leaf_count: Size) -> Size {
  require leaf_count > 0

  u64(max(count.ceil_div(leaf_count) - 1, 0)).bit_width()
}

// The children share the primes as evenly as they can.
pub fn Node.children(self, table: Sieve) -> (Node, Node) {
  claim result.0.span.start == @span.start and result.1.span.end == @span.end
  claim result.0.span.end == result.1.span.start

  count = @count.ceil_div(2)
  middle = table.skip(@span, count)
  left = Node { span: Span { ..@span, end: middle }, count, height: @height - 1 }
  (left, Node { ..left, span: Span { ..@span, start: middle }, count: @count - count })
}

// Returns enough limbs for the product of the squares of this many primes.
pub fn room(count: Size, prime_bits: Size) -> Size { limbs.room_for(2 * count * prime_bits) }

// Returns enough limbs for a node and this many levels below it.
pub fn size(count: Size, levels: Size, prime_bits: Size) -> Size {
  below = if levels == 0 { 0 } else { 2 * size(count.ceil_div(2), levels - 1, prime_bits) }
  room(count, prime_bits) + below
}

// A node's value, and then the tree of each child if any levels are kept below it.
pub type Tree { limbs: [Limb], count: Size, pub readonly levels: Size, prime_bits: Size }

pub fn Tree.of(built: [Limb], node: Node, levels: Size, prime_bits: Size) -> Tree {
  Tree { limbs: built, count: node.count, levels, prime_bits }
}

pub fn Tree.value(self) -> [Limb] { limbs.trimmed(@limbs[..room(@count, @prime_bits)]) }

pub fn Tree.children(self) -> (Tree, Tree) {
  require @levels > 0

  count = @count.ceil_div(2)
  below = @limbs[room(@count, @prime_bits)..]
  split = size(count, @levels - 1, @prime_bits)
  left = Tree { limbs: below[..split], count, levels: @levels - 1, prime_bits: @prime_bits }
  (left, Tree { ..left, limbs: below[split..], count: @count - count })
}

// Builds a node and this many levels below it, at the start of `out`.
pub fn build(
  edit out: [Limb],
  table: Sieve,
  node: Node,
  levels: Size,
  prime_bits: Size,
  edit terms: Product,
  edit work: Workspace,
) {
  start = room(node.count, prime_bits)
  if levels == 0 {
    for prime in table.primes(node.span) {
      terms.add(prime)
      terms.add(prime)
    }

    return terms.finish(edit out[..start], edit work)
  }

  (left, right) = node.children(table)
  middle = start + size(left.count, levels - 1, prime_bits)
  build(edit out[start..], table, left, levels - 1, prime_bits, edit terms, edit work)
  build(edit out[middle..], table, right, levels - 1, prime_bits, edit terms, edit work)
  left_value = out[start..][..room(left.count, prime_bits)]
  right_value = out[middle..][..room(right.count, prime_bits)]
  product_size = work.multiply(left_value, right_value)
  limbs.assign(edit out[..start], work.result[..product_size])
}
