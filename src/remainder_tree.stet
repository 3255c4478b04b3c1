// The accumulating remainder tree, which finds (p - 1)! modulo p² for a block of primes at once.
//
// A node's remainder is the product of all the factors to its left, modulo its own squares. A left
// child has the same factors to its left as its parent, and a right child also has its sibling's.
// Those are only the factors' large primes, and each leaf makes up the rest.
import ./factors
import ./findings { Findings }
import ./integers/division { Divisor, inverse_size, remainder_size }
import ./integers/limbs { Limb, trimmed }
import ./leaf { Remainder }
import ./room { Frame, Reduction, Tools }
import ./shape { Shape }
import ./sieve { Sieve, Span }
import ./square_tree { Node, Tree }

// What doesn't change in a block. Primes up to `bound` are small.
data Block { table: read Sieve, shape: Shape, bound: Size }

// A node with its remainder, and with its squares as a tree and as a divisor.
data Place { node: Node, squares: Tree, divisor: Divisor, remainder: Remainder }

// `between` is the product of the factors from the parent's start to the child's, or zero if that
// was dropped.
data Child { node: Node, squares: Tree, sibling_squares: [Limb], between: [Limb] }

// Adds each prime in the span to the findings, with its residue.
pub fn search(
  table: Sieve,
  span: Span,
  shape: Shape,
  edit frames: [Frame],
  edit tools: Tools,
  edit found: Findings,
) {
  proved require found.span.end == span.start
  claim found.extends(old found, span)

  count = table.count(span)
  root = Node { span, count, height: square_tree.height_for(count, shape.leaf_primes) }
  block = Block { table, shape, bound: factors.small_bound(span.end) }

  // These leaves take in every factor from 1 on, so they need no remainder.
  if not shape.has_trees or (root.height == 0 and span.start == 0) {
    leaf.finish(
      table,
      block.bound,
      span,
      0,
      Remainder { value: [1.0], shift: 0 },
      tools.work.fusing,
      edit tools.powers,
      edit found,
    )
  } else {
    block.visit_root(root, edit frames[0], edit frames[1..], edit tools, edit found)
  }
}

// There's no level above a block's root, so its remainder comes straight from the primes.
fn Block.visit_root(
  self,
  node: Node,
  edit frame: Frame,
  edit below: [Frame],
  edit tools: Tools,
  edit found: Findings,
) {
  proved require found.span.end == node.span.start
  claim found.extends(old found, node.span)

  levels = min(node.height, @shape.square_levels())
  @build(edit frame.left_squares, node, levels, edit tools)
  squares = Tree.of(frame.left_squares, node, levels, @shape.prime_bits)
  value = squares.value()
  edit inverse = frame.reduction.inverse[..inverse_size(value.size)]
  edit remainder = frame.reduction.remainder[..remainder_size(value.size)]
  division.invert(edit inverse, value, edit tools.work)
  divisor = Divisor { value, inverse }

  // The large primes' powers share their squarings.
  limbs.assign(edit remainder, [1.0])
  var shift = 0
  for bit in reverse 0..factors.exponent_bits(@bound, node.span.start) {
    shift = 2 * shift + divisor.square(edit remainder, edit tools.work)
    factors.each_prime_with_bit(@table, @bound, node.span.start, bit, prime => {
      shift += take_in(prime, edit remainder, divisor, edit tools)
    })

    shift += multiply_in(edit remainder, divisor, edit tools)
  }

  place = Place { node, squares, divisor, remainder: Remainder { value: remainder, shift } }
  @descend(place, edit frame.left_factors, edit below, edit tools, edit found)
}

// Finishes the primes below a node. On the way back up, it sets `product` to the node's factors, or
// to zero if they didn't fit. It's empty if they aren't wanted.
fn Block.descend(
  self,
  place: Place,
  edit product: [Limb],
  edit frames: [Frame],
  edit tools: Tools,
  edit found: Findings,
) {
  proved require found.span.end == place.node.span.start
  claim found.extends(old found, place.node.span)

  if place.node.height > 0 {
    return @visit_children(
      place,
      edit product,
      edit frames[0],
      edit frames[1..],
      edit tools,
      edit found,
    )
  }

  span = place.node.span
  leaf.finish(
    @table,
    @bound,
    span,
    span.start,
    place.remainder,
    tools.work.fusing,
    edit tools.powers,
    edit found,
  )
  if not product.is_empty() { @multiply_leaf(span, edit product, edit tools) }
}

fn Block.visit_children(
  self,
  parent: Place,
  edit product: [Limb],
  edit frame: Frame,
  edit below: [Frame],
  edit tools: Tools,
  edit found: Findings,
) {
  proved require found.span.end == parent.node.span.start
  claim found.extends(old found, parent.node.span)

  (left_node, right_node) = parent.node.children(@table)
  (levels, bits) = (min(parent.node.height, @shape.square_levels()) - 1, @shape.prime_bits)
  is_dropped = parent.squares.levels == 0
  if is_dropped {
    @build(edit frame.left_squares, left_node, levels, edit tools)
    @build(edit frame.right_squares, right_node, levels, edit tools)
  }

  (left_squares, right_squares) = if is_dropped {
    (
      Tree.of(frame.left_squares, left_node, levels, bits),
      Tree.of(frame.right_squares, right_node, levels, bits),
    )
  } else {
    parent.squares.children()
  }

  left = Child {
    node: left_node,
    squares: left_squares,
    sibling_squares: right_squares.value(),
    between: [1.0],
  }

  @visit(
    parent,
    left,
    edit frame.left_factors,
    edit frame.reduction,
    edit below,
    edit tools,
    edit found,
  )

  right = Child {
    node: right_node,
    squares: right_squares,
    sibling_squares: left_squares.value(),
    between: frame.left_factors,
  }

  edit wanted = frame.right_factors[..if product.is_empty() { 0 } else { frame.right_factors.size }]
  @visit(parent, right, edit wanted, edit frame.reduction, edit below, edit tools, edit found)

  if not product.is_empty() {
    size = tools.work.multiply(frame.left_factors, frame.right_factors)
    limbs.assign(edit product, tools.work.result[..size])
  }
}

// Works out a child's remainder from its parent's, and goes on down.
fn Block.visit(
  self,
  parent: Place,
  child: Child,
  edit product: [Limb],
  edit reduction: Reduction,
  edit below: [Frame],
  edit tools: Tools,
  edit found: Findings,
) {
  proved require found.span.end == child.node.span.start
  claim found.extends(old found, child.node.span)

  value = child.squares.value()
  edit inverse = reduction.inverse[..inverse_size(value.size)]
  edit remainder = reduction.remainder[..remainder_size(value.size)]
  division.invert_factor(edit inverse, parent.divisor, child.sibling_squares, edit tools.work)
  divisor = Divisor { value, inverse }

  var shift =
    parent.remainder.shift + divisor.reduce(edit remainder, parent.remainder.value, edit tools.work)
  if trimmed(child.between).is_empty() {
    span = Span { ..parent.node.span, end: child.node.span.start }
    factors.each_large_prime(@table, @bound, span, prime => {
      shift += take_in(prime, edit remainder, divisor, edit tools)
    })

    shift += multiply_in(edit remainder, divisor, edit tools)
  } else if trimmed(child.between) != [1.0] {
    edit piece = tools.piece[..remainder.size]
    shift += divisor.reduce(edit piece, child.between, edit tools.work)
    shift += divisor.multiply(edit remainder, piece, edit tools.work)
  }

  place = Place {
    node: child.node,
    squares: child.squares,
    divisor,
    remainder: Remainder { value: remainder, shift },
  }

  @descend(place, edit product, edit below, edit tools, edit found)
}

fn Block.build(self, edit out: [Limb], node: Node, levels: Size, edit tools: Tools) {
  square_tree.build(
    edit out,
    @table,
    node,
    levels,
    @shape.prime_bits,
    edit tools.terms,
    edit tools.work,
  )
}

// A leaf whose primes are unusually far apart may not have room for its factors.
fn Block.multiply_leaf(self, span: Span, edit product: [Limb], edit tools: Tools) {
  size = min(product.size, @shape.leaf_factor_room())
  factors.each_large_prime(@table, @bound, span, prime => {
    if tools.terms.has_room(size) { tools.terms.add(prime) }
  })

  if tools.terms.has_room(size) {
    tools.terms.finish(edit product, edit tools.work)
  } else {
    tools.terms.clear()
    product.fill(0.0)
  }
}

// Factors that aren't kept are multiplied out in pieces that are as long as the remainder. This
// adds one to the piece, and returns the shift if that filled it.
inline fn take_in(prime: Int, edit remainder: [Limb], divisor: Divisor, edit tools: Tools) -> Size {
  tools.terms.add(prime)
  if tools.terms.has_room(shape.piece_size(remainder.size)) { return 0 }
  multiply_in(edit remainder, divisor, edit tools)
}

// Multiplies the remainder by the piece so far, and returns the shift.
fn multiply_in(edit remainder: [Limb], divisor: Divisor, edit tools: Tools) -> Size {
  edit piece = tools.piece[..shape.piece_size(remainder.size)]
  tools.terms.finish(edit piece, edit tools.work)
  divisor.multiply(edit remainder, piece, edit tools.work)
}
