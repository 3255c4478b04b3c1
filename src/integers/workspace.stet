// The room that the arithmetic works in. Nothing is kept there from one call to the next.
import /src/pages
import ./lane_toom
import ./lanes { Row, lane_count }
import ./limbs { Limb, trimmed }
import ./multiplication
import ./processor { Fusing }
import ./wrapping

// Terms are packed into words of up to this many bits, to be multiplied out.
pub const term_bits = 62

const limb_bytes = 4
const row_bytes = 8 * lane_count

pub data Workspace {
  rows: List<Row>,
  result: List<Limb>,
  spare: List<Limb>,
  quotient: List<Limb>,
  fusing: Fusing,
}

// Makes a workspace that suits operands of up to this many limbs.
pub fn Workspace.new(size: Size, fusing: Fusing) -> Workspace {
  claim result.suits(size)

  Workspace {
    rows: List.filled(rows_needed(size), lanes.zeros),
    result: List.filled(product_size(size), 0.0),
    spare: List.filled(spare_size(size), 0.0),
    quotient: List.filled(size, 0.0),
    fusing,
  }
}

// Returns whether this is a whole workspace, for operands of at least this many limbs.
pub inline fn Workspace.suits(self, size: Size) -> Bool {
  size <= @quotient.size
    and @result.size == product_size(@quotient.size)
    and @spare.size == spare_size(@quotient.size)
    and @rows.size >= multiplication.work_needed(@quotient.size)
}

// Puts a times b at the start of `result`, and returns its size without any zeros at the top.
pub fn Workspace.multiply(edit self, a: [Limb], b: [Limb]) -> Size {
  (left, right) = (trimmed(a), trimmed(b))
  size = left.size + right.size
  multiplication.multiply(edit @result[..size], left, right, edit @rows, @fusing)
  trimmed(@result[..size]).size
}

pub fn bytes_needed(size: Size) -> Int {
  pages.taken_by(row_bytes * rows_needed(size))
    + pages.taken_by_lists(limb_bytes, [product_size(size), spare_size(size), size])
}

// Returns the most words that a product of this many limbs is packed into. Any two neighbors are
// too long to share a word.
pub fn max_word_count(size: Size) -> Size { 2 * (size * lanes.limb_bits / term_bits + 1) }

// Returns how many rows it takes to multiply out this many words in lanes, besides Toom-Cook's own
// workspace. Each level of halving can round up by a few.
pub fn lane_room(word_count: Size) -> Size {
  per_lane = word_count.ceil_div(lane_count)
  limbs.room_for(per_lane * term_bits) + 4 * u64(per_lane).bit_width() + lane_toom.spare_rows
}

// A product may also be held as a factor from each lane, and each of those rounds up.
fn product_size(size: Size) -> Size { 2 * size + 2 * lane_count }

// This is for a wrapped product, which rounds its size up, and twice as much to work that out in.
fn spare_size(size: Size) -> Size { 3 * (size + (1 << wrapping.max_halvings)) }

fn rows_needed(size: Size) -> Int {
  room = lane_room(max_word_count(size))
  max(multiplication.work_needed(size), room + lane_toom.work_needed(room / 2))
}
