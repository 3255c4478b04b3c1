// The accumulating remainder tree, which finds (p - 1)! modulo p² for all of the primes at once.
//
// A node's remainder is the product of all the factors to its left, modulo its own squares. A left
// child has the same factors to its left as its parent, and a right child also has its sibling's.
// At a leaf, those are the numbers below its prime.
import ./division
import ./limbs { Limb, limb_bits }
import ./multiplication
import ./product_tree { Node, ProductTree, TermBits }
import ./workspace

pub data Trees { factors: ProductTree, squares: ProductTree }

data Modulus { divisor: [Limb], reciprocal: [Limb] }

// Returns how many limbs of workspace `descend` needs, below a node with this many primes.
pub fn work_needed(prime_count: Size, term_bits: TermBits) -> Int {
  var count = prime_count, held = 0, most = 0
  while count > 1 {
    count = count.ceil_div(2)
    room = product_tree.room_for(2 * count, term_bits)
    held += room  // Each remainder on the way down is kept for its children.
    most = max(most, held + step_work_needed(room))
  }

  most
}

// Returns how much `find_remainder` needs, for a node whose squares have this much room.
fn step_work_needed(room: Int) -> Int {
  piece = max_piece_size(room)
  dividend = dividend_room(room)
  using_piece = dividend + max(multiplication.work_needed(dividend), division.work_needed(room))
  room + division.reciprocal_size(room) + piece + max(product_tree.work_needed(piece), using_piece)
}

// A node's factors are many times longer than its squares, so they're multiplied in by pieces.
pub fn max_piece_size(room: Int) -> Int { room + room / 2 + 4 }

// This holds a remainder times a piece, or the parent's remainder, which is shorter.
fn dividend_room(room: Int) -> Int { room + max_piece_size(room) }

// Sets each residue to (p - 1)! modulo p², for the prime at the same position.
pub fn find_residues(trees: Trees, edit residues: [i128], edit work: [Limb]) {
  require residues.size > 0, work.size >= work_needed(residues.size, trees.squares.term_bits)

  descend(trees, product_tree.root, [1], edit residues, edit work)
}

fn descend(trees: Trees, node: Node, remainder: [Limb], edit residues: [i128], edit work: [Limb]) {
  if residues.size == 1 {
    residues[0] = to_i128(remainder)
    return
  }

  split = trees.squares.prime_count(node.left())
  needed = work_needed(residues.size, trees.squares.term_bits)
  workspace.on_both_sides(
    edit residues,
    split,
    edit work,
    needed,
    (side, edit part, edit share) => {
      visit(trees, node.child(side), remainder, edit part, edit share)
    },
  )
}

fn visit(trees: Trees, node: Node, inherited: [Limb], edit residues: [i128], edit work: [Limb]) {
  room = trees.squares.room(node)
  find_remainder(trees, node, inherited, edit work[..room], edit work[room..])
  descend(trees, node, work[..room], edit residues, edit work[room..])
}

// Works out a node's remainder from its parent's.
fn find_remainder(
  trees: Trees,
  node: Node,
  inherited: [Limb],
  edit remainder: [Limb],
  edit work: [Limb],
) {
  room = remainder.size
  trees.squares.load(node, edit work[..room], edit work[room..])
  size = limbs.trimmed(work[..room]).size
  end = size + division.reciprocal_size(size)
  division.find_reciprocal(edit work[size..end], work[..size], edit work[end..])
  accumulate(
    trees,
    node,
    inherited,
    work[..size],
    work[size..end],
    edit remainder,
    edit work[end..],
  )
}

// Reduces the parent's remainder, and for a right child, multiplies in its sibling's factors.
fn accumulate(
  trees: Trees,
  node: Node,
  inherited: [Limb],
  divisor: [Limb],
  reciprocal: [Limb],
  edit remainder: [Limb],
  edit work: [Limb],
) {
  modulus = Modulus { divisor, reciprocal }
  room = dividend_room(remainder.size)
  limbs.assign(edit work[..room], inherited)
  modulus.reduce_into(edit remainder, edit work[..room], edit work[room..])

  sibling = node.left_sibling() else return
  trees.factors.each_piece(
    sibling,
    max_piece_size(remainder.size),
    edit work,
    (piece, edit rest) => {
      multiplication.multiply_into(edit rest[..room], remainder, piece, edit rest[room..])
      modulus.reduce_into(edit remainder, edit rest[..room], edit rest[room..])
    },
  )
}

fn Modulus.reduce_into(self, edit remainder: [Limb], edit dividend: [Limb], edit work: [Limb]) {
  division.reduce(edit dividend, @divisor, @reciprocal, edit work)
  limbs.assign(edit remainder, dividend[..@divisor.size])
}

fn to_i128(number: [Limb]) -> i128 {
  var value: i128 = 0
  for limb in reverse number { value = (value << limb_bits) + limb }
  value
}
