import big { Nat }
import ./samples { room, value }

// Multiplies out the node's leaves one number at a time.
fn plain_value(kind: Kind, primes: [Prime], node: Node) -> Nat {
  (first, end) = node.leaves(primes.size)
  var product = Nat.from_u64(1)
  for leaf in first..end {
    prime = primes[leaf]
    terms: List<Int> = match kind {
      :factors => List.filled_by((primes.get(leaf + 1) else prime) - prime, i => prime + i)
      :squares => [prime, prime]
    }

    for term in terms { product = product.mul(Nat.from_u64(u64(term))) }
  }

  product
}

fn check_node(tree: ProductTree, node: Node) {
  expected = plain_value(tree.kind, tree.primes, node)
  var out = room(tree.room(node)), work = room(work_needed(tree.room(node)))
  tree.load(node, edit out, edit work)
  expect value(out) == expected

  for max_size in [3, 20, 1000] {
    var product = Nat.from_u64(1), piece_work = room(max_size + work_needed(max_size))
    tree.each_piece(node, max_size, edit piece_work, (piece, edit _) => {
      expect piece.size <= max_size
      product = product.mul(value(piece))
    })

    expect product == expected
  }
}

test "a node's children share its primes evenly" {
  prime_count = each(1..40)
  for depth in 0..7 {
    for index in 0..1 << depth {
      node = Node { depth, index }
      (first, end) = node.leaves(prime_count)
      middle = node.left().leaves(prime_count).1
      expect node.left().leaves(prime_count) == (first, middle)
      expect node.right().leaves(prime_count) == (middle, end)
      expect max(middle - first, end - middle) == (end - first).ceil_div(2)
    }
  }
}

test "each node is the product of its leaves" {
  primes = sieve.primes_up_to(each(2, 3, 100, 1500))
  tree = ProductTree.new(each(Kind.all), primes)
  for depth in [0, 1, 4] {
    for index in 0..1 << depth { check_node(tree, Node { depth, index }) }
  }
}

test "keeping levels changes no node, whether it's above, among or below them" {
  primes = sieve.primes_up_to(each(7, 700))
  var tree = ProductTree.new(each(Kind.all), primes)
  (top_depth, count) = each((0, 1), (1, 3), (3, 1), (2, 4))
  size = level_size(tree.span(root).end, tree.term_bits, top_depth + count - 1)
  var work = room(work_needed(tree.room(root)))
  tree.keep(Levels { top_depth, count, size }, edit work)
  for depth in 0..6 {
    expect (tree.stored(Node { depth, index: 0 }) is not none)
      == (top_depth <= depth < top_depth + count)
    for index in 0..1 << depth { check_node(tree, Node { depth, index }) }
  }
}

test "terms may fill a limb" {
  primes: List<Prime> = [(1 << 56) - 55, (1 << 56) - 47, (1 << 56) - 27, (1 << 56) - 5]
  check_node(ProductTree.new(each(Kind.all), primes), root)
}
