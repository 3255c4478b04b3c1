import big { Integer }
import ./integers/samples { junk, value_of }

// Checks a node and those that are kept below it, by multiplying out one prime at a time.
fn check_tree(tree: Tree, table: Sieve, node: Node) {
  var expected = Integer.from_int(1)
  for prime in table.primes(node.span) { expected = expected.mul_int(prime * prime) }
  expect value_of(tree.value()) == expected
  expect table.count(node.span) == node.count
  if tree.levels == 0 { return }

  (left, right) = node.children(table)
  expect 0 <= left.count - right.count <= 1
  check_tree(tree.children().0, table, left)
  check_tree(tree.children().1, table, right)
}

test "each node is the product of its primes' squares, however many levels are kept" {
  (limit, start) = each((60, 0), (1500, 0), (4095, 1000))
  table = Sieve.new(limit)
  span = Span { ..table.span, start }
  node = Node { span, count: table.count(span), height: 4 }
  (levels, bits) = (each(0..=4), u64(limit).bit_width())
  longest = room(node.count, bits)
  var out = junk(size(node.count, levels, bits))
  var terms = Product.new(longest), work = Workspace.new(longest, :fused)
  build(edit out, table, node, levels, bits, edit terms, edit work)
  check_tree(Tree.of(out, node, levels, bits), table, node)
}

test height_for {
  0, 4  => 0
  4, 4  => 0
  5, 4  => 1
  8, 4  => 1
  9, 4  => 2
  64, 4 => 4
}
