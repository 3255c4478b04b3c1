// The product of many small terms, by a tree. They're packed into words, and each lane multiplies
// out an eighth of those, so only the top three levels are ordinary multiplications.
import /src/pages
import ./lane_toom
import ./lanes { Row, lane_count, limb_bits, zeros }
import ./limbs { Limb, trimmed }
import ./multiplication { multiply }
import ./processor { Fusing }
import ./workspace { Workspace, term_bits }

pub type Term = Int where 1 <= it < 1 << term_bits

// The terms so far, in `count` words. The last word is kept apart until it's full.
pub type Product { words: List<Term>, count: Size = 0, bits: Size = 0, last: Term = 1 }
  claim @count <= @words.size and product_of(@words[..@count]) <= 1 << @bits
  // Any two neighbors are too long to share a word.
  claim (term_bits + 1) * (@count / 2) <= @bits
  claim @count % 2 == 0 or (term_bits + 1) * (@count / 2 + 1) <= @bits + u64(@last).bit_width()

pub spec fn Product.value(self) -> Int { product_of(@words[..@count]) * @last }

spec fn product_of(words: [Term]) -> Int {
  claim result >= 1

  last = words.last() else return 1
  product_of(words[..words.size - 1]) * last
}

// Makes a product with no terms, which can grow to this many limbs.
pub fn Product.new(size: Size) -> Product {
  claim result.value() == 1

  Product { words: List.filled(workspace.max_word_count(size), 1) }
}

pub fn bytes_needed(size: Size) -> Int { pages.taken_by(8 * workspace.max_word_count(size)) }

// Returns whether the product is sure to fit in this many limbs, even with one more term.
pub inline fn Product.has_room(self, size: Size) -> Bool {
  claim if result {
    size > 0 and @value() * (1 << term_bits) < 1 << (size * limb_bits - 2)
  }

  claim if result { @count + 1 < workspace.max_word_count(size) }

  proof if @bits + 2 * term_bits + 2 < size * limb_bits {
    prove @value() < (1 << @bits) * (1 << term_bits)
    shift_of_sum(@bits, 2 * term_bits)
    shift_of_sum(@bits + 2 * term_bits, size * limb_bits - 2 - (@bits + 2 * term_bits))
  }

  @bits + 2 * term_bits + 2 < size * limb_bits
}

pub inline fn Product.add(edit self, term: Term) {
  claim @value() == (old self).value() * term

  last_bits = u64(@last).bit_width()
  if last_bits + u64(term).bit_width() <= term_bits {
    @last *= term
  } else {
    proof shift_of_sum(@bits, last_bits)
    prove @last < 1 << last_bits
    spec earlier = product_of(@words[..@count])
    @words[@count] = @last
    prove product_of(@words[..@count + 1]) == earlier * @last
    (@count, @bits, @last) = (@count + 1, @bits + last_bits, term)
  }
}

pub fn Product.clear(edit self) {
  claim @value() == 1

  (@count, @bits, @last) = (0, 0, 1)
}

// Sets `out` to the product, and starts again with no terms.
pub fn Product.finish(edit self, edit out: [Limb], edit work: Workspace) {
  @words[@count] = @last
  room = workspace.lane_room(@count + 1)
  size = multiply_in_lanes(
    edit work.rows[..room],
    @words[..=@count],
    edit work.rows[room..],
    work.fusing,
  )
  var ends = [0; lane_count + 1]
  for k in 0..lane_count {
    ends[k + 1] = ends[k] + extract(edit work.result[ends[k]..], work.rows[..size], k)
  }

  multiply_neighbors(edit work.spare, work.result, ends, 1, edit work.rows, work.fusing)
  multiply_neighbors(edit work.result, work.spare, ends, 2, edit work.rows, work.fusing)
  multiply_neighbors(edit work.spare, work.result, ends, 4, edit work.rows, work.fusing)
  limbs.assign(edit out, trimmed(work.spare[..ends[lane_count]]))
  @clear()
}

// Deals the words out to the lanes, puts their products at the start of x, and returns their size.
fn multiply_in_lanes(edit x: [Row], words: [Term], edit work: [Row], fusing: Fusing) -> Size {
  if words.size <= lane_count { return split_words(edit x, words) }

  middle = (words.size / 2).round_up(lane_count)
  left = multiply_in_lanes(edit x, words[..middle], edit work, fusing)
  right = multiply_in_lanes(edit x[left..], words[middle..], edit work, fusing)
  size = max(left, right)
  if right > left {
    for i in reverse 0..right { x[size + i] = x[left + i] }
  }

  for i in left..size { x[i] = zeros }
  for i in right..size { x[size + i] = zeros }
  lane_toom.multiply(edit x, size, edit work, fusing)
  carry_and_trim(edit x[..2 * size], fusing)
}

// Writes a word in each lane, or 1 where there's none, and returns how many rows they take.
simd fn split_words(edit x: [Row], words: [Term]) -> Size {
  require x.size >= 3, words.size <= lane_count

  var padded: [Term; lane_count] = [1; lane_count]
  if words.size == lane_count {
    for k in 0..lane_count { padded[k] = words[k] }
  } else {
    padded[..words.size].copy_from(words)
  }

  for k in 0..lane_count {
    (low, middle, high) = limbs_of(padded[k])
    (x[0][k], x[1][k], x[2][k]) = (F64(low), F64(middle), F64(high))
  }

  trimmed_size(x[..3])
}

// Adding half the base to each digit, and taking it off afterward, gives the limbs their signs.
inline fn limbs_of(word: Term) -> (Int, Int, Int) {
  claim result.0 + result.1 * (1 << limb_bits) + result.2 * (1 << (2 * limb_bits)) == word
  claim max(result.0.abs(), max(result.1.abs(), result.2.abs())) <= lanes.max_whole_limb

  half = 1 << (limb_bits - 1)
  mask = (1 << limb_bits) - 1
  biased = word + half + (half << limb_bits)
  ((biased & mask) - half, ((biased >> limb_bits) & mask) - half, biased >> (2 * limb_bits))
}

simd fn carry_and_trim(edit x: [Row], fusing: Fusing) -> Size {
  lanes.carry(edit x, fusing)
  trimmed_size(x)
}

inline fn trimmed_size(x: [Row]) -> Size {
  var size = x.size
  while size > 1 and is_zero(x[size - 1]) { size -= 1 }
  size
}

inline fn is_zero(row: Row) -> Bool {
  var nonzero = 0
  for k in 0..lane_count {
    nonzero |= if row[k] != 0.0 { 1 << k } else { 0 }
  }

  nonzero == 0
}

// Copies out one lane's number, and returns its size.
fn extract(edit out: [Limb], rows: [Row], lane: Size) -> Size {
  var size = rows.size
  while rows[size - 1][lane] == 0.0 { size -= 1 }
  for i in 0..size { out[i] = Limb(rows[i][lane]) }
  size
}

// Multiplies each number by the next, where a number takes up the room of `step` lanes.
fn multiply_neighbors(
  edit out: [Limb],
  numbers: [Limb],
  ends: [Int],
  step: Size,
  edit work: [Row],
  fusing: Fusing,
) {
  for k in 0..lane_count by 2 * step {
    (start, middle, end) = (ends[k], ends[k + step], ends[k + 2 * step])
    multiply(edit out[start..end], numbers[start..middle], numbers[middle..end], edit work, fusing)
  }
}
