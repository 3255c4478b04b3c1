// The accumulating remainder tree, which finds (p - 1)! modulo p² for a block of primes at once.
//
// A node's remainder is the product of all the factors to its left, modulo its own squares. A left
// child has the same factors to its left as its parent, and a right child also has its sibling's.
// Those are only the factors' large primes, and each leaf makes up the rest.
import ./factors
import ./findings { Findings }
import ./integers/division { Divisor, inverse_size, remainder_size }
import ./integers/limbs { Limb }
import ./leaf { Remainder }
import ./room { Frame, Reduction, Tools }
import ./shape { Shape }
import ./sieve { Sieve, Span }
import ./square_tree { Node, Tree }

// What doesn't change in a block. Primes up to `bound` are small.
data Block { table: read Sieve, shape: Shape, bound: Size }

// A node with its squares. Its factors are only multiplied out if they're wanted, by its right
// sibling or as part of its parent's.
data Branch { node: Node, squares: Tree, are_factors_wanted: Bool }

// A branch whose remainder has been worked out.
data Place { branch: Branch, divisor: Divisor, remainder: Remainder }

// Where a branch's remainder comes from. There's no level above a block's root, so that one comes
// straight from the primes.
type Source = primes | parent(Descent)

data Descent { parent: Place, sibling_squares: [Limb], between: Between }

// The product of the factors from a parent's start to its child's.
type Between =
  | nothing  // A left child starts where its parent does.
  | kept([Limb])
  | dropped  // There was no room for it, so it has to be worked out again from the primes.

// Adds each prime in the span to the findings, with its residue.
pub fn search(
  table: Sieve,
  span: Span,
  shape: Shape,
  edit frames: [Frame],
  edit tools: Tools,
  edit found: Findings,
) {
  proved require found.span.end == span.start
  claim found.extends(old found, span)

  count = table.count(span)
  root = Node { span, count, height: square_tree.height_for(count, shape.leaf_primes) }
  block = Block { table, shape, bound: factors.small_bound(span.end) }

  // These leaves take in every factor from 1 on, so they need no remainder.
  if not shape.has_trees or (root.height == 0 and span.start == 0) {
    leaf.finish(
      table,
      block.bound,
      span,
      0,
      Remainder { value: [1.0], shift: 0 },
      tools.work.fusing,
      edit tools.powers,
      edit found,
    )
  } else {
    block.visit_root(root, edit frames[0], edit frames[1..], edit tools, edit found)
  }
}

fn Block.visit_root(
  self,
  node: Node,
  edit frame: Frame,
  edit below: [Frame],
  edit tools: Tools,
  edit found: Findings,
) {
  proved require found.span.end == node.span.start
  claim found.extends(old found, node.span)

  levels = min(node.height, @shape.square_levels())
  @build(edit frame.left_squares, node, levels, edit tools)
  squares = Tree.of(frame.left_squares, node, levels, @shape.prime_bits)
  root = Branch { node, squares, are_factors_wanted: false }
  _ = @visit(
    root,
    :primes,
    edit frame.left_factors,
    edit frame.reduction,
    edit below,
    edit tools,
    edit found,
  )
}

// Works out a branch's remainder, and finishes the primes below it. On the way back up, it sets
// `product` to the branch's factors if they're wanted and they fit, and returns whether it did.
fn Block.visit(
  self,
  branch: Branch,
  source: Source,
  edit product: [Limb],
  edit reduction: Reduction,
  edit below: [Frame],
  edit tools: Tools,
  edit found: Findings,
) -> Bool {
  proved require found.span.end == branch.node.span.start
  claim found.extends(old found, branch.node.span)

  (value, span) = (branch.squares.value(), branch.node.span)
  edit inverse = reduction.inverse[..inverse_size(value.size)]
  match source {
    :primes => division.invert(edit inverse, value, edit tools.work)
    :parent(descent) => division.invert_factor(
      edit inverse,
      descent.parent.divisor,
      descent.sibling_squares,
      edit tools.work,
    )
  }

  divisor = Divisor { value, inverse }
  edit reduced = reduction.remainder[..remainder_size(value.size)]
  shift = match source {
    :primes => @reduce_factorial(span.start, edit reduced, divisor, edit tools)
    :parent(descent) => @pass_down(descent, span.start, edit reduced, divisor, edit tools)
  }

  remainder = Remainder { value: reduced, shift }
  if branch.node.height > 0 {
    return @visit_children(
      Place { branch, divisor, remainder },
      edit product,
      edit below[0],
      edit below[1..],
      edit tools,
      edit found,
    )
  }

  leaf.finish(
    @table,
    @bound,
    span,
    span.start,
    remainder,
    tools.work.fusing,
    edit tools.powers,
    edit found,
  )
  branch.are_factors_wanted and @multiply_leaf(span, edit product, edit tools)
}

fn Block.visit_children(
  self,
  parent: Place,
  edit product: [Limb],
  edit frame: Frame,
  edit below: [Frame],
  edit tools: Tools,
  edit found: Findings,
) -> Bool {
  proved require found.span.end == parent.branch.node.span.start
  claim found.extends(old found, parent.branch.node.span)

  (left_node, right_node) = parent.branch.node.children(@table)
  (levels, bits) = (min(parent.branch.node.height, @shape.square_levels()) - 1, @shape.prime_bits)
  are_squares_dropped = parent.branch.squares.levels == 0
  if are_squares_dropped {
    @build(edit frame.left_squares, left_node, levels, edit tools)
    @build(edit frame.right_squares, right_node, levels, edit tools)
  }

  (left, right) = if are_squares_dropped {
    (
      Tree.of(frame.left_squares, left_node, levels, bits),
      Tree.of(frame.right_squares, right_node, levels, bits),
    )
  } else {
    parent.branch.squares.children()
  }

  has_left_factors = @visit(
    Branch { node: left_node, squares: left, are_factors_wanted: frame.keeps_factors() },
    :parent(Descent { parent, sibling_squares: right.value(), between: :nothing }),
    edit frame.left_factors,
    edit frame.reduction,
    edit below,
    edit tools,
    edit found,
  )

  between: Between = if has_left_factors { :kept(frame.left_factors) } else { :dropped }
  are_factors_wanted = parent.branch.are_factors_wanted and has_left_factors
  has_both = @visit(
    Branch { node: right_node, squares: right, are_factors_wanted },
    :parent(Descent { parent, sibling_squares: left.value(), between }),
    edit frame.right_factors,
    edit frame.reduction,
    edit below,
    edit tools,
    edit found,
  )

  if has_both {
    size = tools.work.multiply(frame.left_factors, frame.right_factors)
    limbs.assign(edit product, tools.work.result[..size])
  }

  has_both
}

// Sets the remainder to the large primes in the factorial of `start`, and returns the shift. Their
// powers share their squarings.
fn Block.reduce_factorial(
  self,
  start: Size,
  edit remainder: [Limb],
  divisor: Divisor,
  edit tools: Tools,
) -> Size {
  limbs.assign(edit remainder, [1.0])
  var shift = 0
  for bit in reverse 0..factors.exponent_bits(@bound, start) {
    shift = 2 * shift + divisor.square(edit remainder, edit tools.work)
    factors.each_prime_with_bit(@table, @bound, start, bit, prime => {
      shift += take_in(prime, edit remainder, divisor, edit tools)
    })

    shift += multiply_in(edit remainder, divisor, edit tools)
  }

  shift
}

// Sets the remainder of the child that begins at `start` from its parent's, and returns the shift.
fn Block.pass_down(
  self,
  descent: Descent,
  start: Size,
  edit remainder: [Limb],
  divisor: Divisor,
  edit tools: Tools,
) -> Size {
  above = descent.parent.remainder
  var shift = above.shift + divisor.reduce(edit remainder, above.value, edit tools.work)
  match descent.between {
    :nothing => {}
    :kept(between) => {
      edit piece = tools.piece[..remainder.size]
      shift += divisor.reduce(edit piece, between, edit tools.work)
      shift += divisor.multiply(edit remainder, piece, edit tools.work)
    }
    :dropped => {
      span = Span { ..descent.parent.branch.node.span, end: start }
      factors.each_large_prime(@table, @bound, span, prime => {
        shift += take_in(prime, edit remainder, divisor, edit tools)
      })

      shift += multiply_in(edit remainder, divisor, edit tools)
    }
  }

  shift
}

fn Block.build(self, edit out: [Limb], node: Node, levels: Size, edit tools: Tools) {
  square_tree.build(
    edit out,
    @table,
    node,
    levels,
    @shape.prime_bits,
    edit tools.terms,
    edit tools.work,
  )
}

// Returns false if the factors have no room, as when the leaf's primes are unusually far apart.
fn Block.multiply_leaf(self, span: Span, edit product: [Limb], edit tools: Tools) -> Bool {
  size = min(product.size, @shape.leaf_factor_room())
  factors.each_large_prime(@table, @bound, span, prime => {
    if tools.terms.has_room(size) { tools.terms.add(prime) }
  })

  fits = tools.terms.has_room(size)
  if fits { tools.terms.finish(edit product, edit tools.work) } else { tools.terms.clear() }
  fits
}

// Factors that aren't kept are multiplied out in pieces that are as long as the remainder. This
// adds one to the piece, and returns the shift if that filled it.
inline fn take_in(prime: Int, edit remainder: [Limb], divisor: Divisor, edit tools: Tools) -> Size {
  tools.terms.add(prime)
  if tools.terms.has_room(shape.piece_size(remainder.size)) { return 0 }
  multiply_in(edit remainder, divisor, edit tools)
}

// Multiplies the remainder by the piece so far, and returns the shift.
fn multiply_in(edit remainder: [Limb], divisor: Divisor, edit tools: Tools) -> Size {
  edit piece = tools.piece[..shape.piece_size(remainder.size)]
  tools.terms.finish(edit piece, edit tools.work)
  divisor.multiply(edit remainder, piece, edit tools.work)
}
