// All of the memory that a core works in. It's allocated once, and used for block after block.
import ./factors { Power }
import ./integers/division { inverse_size, remainder_size }
import ./integers/limbs { Limb }
import ./integers/processor { Fusing }
import ./integers/product { Product }
import ./integers/workspace { Workspace }
import ./pages
import ./shape { Shape }
import ./square_tree

const limb_bytes = 4
const power_bytes = 16
const frame_bytes = 256  // This is for the frame's lists, and whatever they're rounded up by.

pub data Tools { terms: Product, work: Workspace, piece: List<Limb>, powers: List<Power> }

// What the remainder tree holds at one depth, for a pair of siblings. The lists are empty for
// whatever isn't kept there.
pub data Frame {
  left_squares: List<Limb>,
  right_squares: List<Limb>,
  left_factors: List<Limb>,
  right_factors: List<Limb>,
  reduction: Reduction,
}

// Only the lowest `shape.levels` depths have room for factors.
pub fn Frame.keeps_factors(self) -> Bool { not @left_factors.is_empty() }

// The siblings take turns with this.
pub data Reduction { inverse: List<Limb>, remainder: List<Limb> }

// The root has no sibling, and its children's factors are never multiplied together.
data FrameSizes {
  left_squares: Size,
  right_squares: Size,
  left_factors: Size,
  right_factors: Size,
  divisor: Size,
}

pub fn Tools.new(shape: Shape, fusing: Fusing) -> Tools {
  powers = factors.blank_powers(shape.small_prime_count)
  size = shape.operand_size()
  Tools { terms: Product.new(size), work: Workspace.new(size, fusing), piece: zeros(size), powers }
}

pub fn frames(shape: Shape) -> List<Frame> {
  List.filled_by(depth_count(shape), depth => {
    sizes = sizes_at(shape, depth)
    Frame {
      left_squares: zeros(sizes.left_squares),
      right_squares: zeros(sizes.right_squares),
      left_factors: zeros(sizes.left_factors),
      right_factors: zeros(sizes.right_factors),
      reduction: Reduction {
        inverse: zeros(inverse_size(sizes.divisor)),
        remainder: zeros(remainder_size(sizes.divisor)),
      },
    }
  })
}

// Returns how much the tools and the frames take.
pub fn bytes_needed(shape: Shape) -> Int {
  size = shape.operand_size()
  var bytes = product.bytes_needed(size)
    + workspace.bytes_needed(size)
    + pages.taken_by(limb_bytes * size)
    + pages.taken_by(power_bytes * shape.small_prime_count)
  for depth in 0..depth_count(shape) {
    sizes = sizes_at(shape, depth)
    lists = [
      sizes.left_squares,
      sizes.right_squares,
      sizes.left_factors,
      sizes.right_factors,
      inverse_size(sizes.divisor),
      remainder_size(sizes.divisor),
    ]

    bytes += frame_bytes + pages.taken_by_lists(limb_bytes, lists)
  }

  bytes
}

fn sizes_at(shape: Shape, depth: Size) -> FrameSizes {
  count = shape.block_primes() >> depth
  (height, levels) = (shape.height - depth, shape.square_levels())
  squares = if depth == 0 {
    square_tree.size(count, min(height, levels), shape.prime_bits)
  } else if depth > 1 and (depth - 1) % levels == 0 {
    square_tree.size(count, min(height, levels - 1), shape.prime_bits)
  } else {
    0
  }

  products = if height < shape.levels and depth > 0 {
    shape.leaf_factor_room() << height
  } else {
    0
  }

  FrameSizes {
    left_squares: squares,
    right_squares: if depth > 0 { squares } else { 0 },
    left_factors: products,
    right_factors: if depth > 1 and height + 1 < shape.levels { products } else { 0 },
    divisor: square_tree.room(count, shape.prime_bits),
  }
}

fn zeros(size: Size) -> List<Limb> { List.filled(size, 0.0) }

fn depth_count(shape: Shape) -> Size {
  if shape.has_trees { shape.height + 1 } else { 0 }
}
