// Big integers for tests, and their values in the library's own big integers, which share no code
// with ours.
import big { Integer }
import random
import ./lanes { Row, lane_count, limb_bits, max_limb }
import ./limbs { Limb }

// Random limbs almost never carry far or come near a bound, so most of these patterns are made to.
pub type Pattern =
  | random
  | largest
  | smallest
  | alternating
  | power_of_base
  | runs
  | extremes
  | small

// Returns a carried number of exactly `size` limbs, whose top limb isn't zero.
pub fn sample(size: Size, pattern: Pattern, seed: Int = 1) -> List<F64> {
  var rng = random.new(seed), number = List<F64>(), run = max_limb
  for i in 0..size {
    if rng.below(size / 4 + 1) == 0 { run = -run }
    number.push(match pattern {
      :random => F64(rng.below(1 << limb_bits) - (1 << (limb_bits - 1)))
      :largest => max_limb
      :smallest => -max_limb
      :alternating => if i % 2 == 0 { max_limb } else { -max_limb }
      :power_of_base => 0.0
      :runs => run
      :extremes => [0.0, 1.0, -1.0, max_limb, -max_limb, lanes.base / 2.0][rng.below(6)]
      :small => F64(rng.below(3) - 1)
    })
  }

  if size > 0 and number[size - 1] == 0.0 { number[size - 1] = 1.0 }
  number
}

// Returns a number of each pattern, side by side.
pub fn sample_rows(size: Size, seed: Int = 1) -> List<Row> {
  var rows = junk_rows(size)
  for k, pattern in Pattern.all {
    for i, limb in sample(size, pattern, seed) { rows[i][k] = limb }
  }

  rows
}

// Returns room that's full of junk, so that code which expects zeros there is caught.
pub fn junk_rows(size: Size) -> List<Row> { List.filled(size, [1234567.0; lane_count]) }

pub fn lane_values(rows: [Row]) -> List<Integer> {
  List.filled_by(lane_count, k => value(rows.map(row => row[k])))
}

pub fn largest_limb(rows: [Row]) -> F64 {
  var largest = 0.0
  for row in rows {
    for limb in row { largest = max(largest, limb.abs()) }
  }

  largest
}

pub fn value(number: [F64]) -> Integer {
  match number {
    [] => Integer.from_int(0)
    [limb] => {
      expect limb == limb.round()
      Integer.from_float(limb) else panic("a limb isn't a number")
    }
    else => {
      half = number.size / 2
      value(number[half..]).shl(half * limb_bits).add(value(number[..half]))
    }
  }
}

pub fn number(size: Size, pattern: Pattern, seed: Int = 1) -> List<Limb> {
  sample(size, pattern, seed).map(limb => Limb(limb))
}

pub fn junk(size: Size) -> List<Limb> { List.filled(size, Limb(1234567)) }

// Returns the value of a stored number, which has to be carried.
pub fn value_of(number: [Limb]) -> Integer {
  expect number.all(limb => F64(limb).abs() <= max_limb)
  value(number.map(limb => F64(limb)))
}

// Returns a number within the bound, which is often at one end of that range or near it.
pub fn within(bound: Int, edit rng: random.Rng) -> Int {
  size = match rng.below(3) {
    0 => bound - rng.below(3)
    1 => bound - rng.below(bound / 8 + 1)
    else => rng.below(bound + 1)
  }

  if rng.below(2) == 0 { size } else { -size }
}
