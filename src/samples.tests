// Big integers for tests, and their values in the library's own big integers, which share no code
// with ours.
import big { Nat }
import random
import ./limbs { Limb, max_limb }

// Random limbs almost never carry far or tie, so most of these patterns are made to.
pub type Pattern = random | all_ones | power_of_base | runs | extremes

// Returns a number of exactly `size` limbs, whose top limb isn't zero.
pub fn sample(size: Size, pattern: Pattern, seed: Int = 1) -> List<Limb> {
  var rng = random.new(seed), number = List<Limb>(), run: Limb = 0
  for _ in 0..size {
    if rng.below(size / 4 + 1) == 0 { run = max_limb - run }
    number.push(match pattern {
      :random => rng.below(max_limb + 1)
      :all_ones => max_limb
      :power_of_base => 0
      :runs => run
      :extremes => [0, 1, 1 << 55, max_limb - 1, max_limb][rng.below(5)]
    })
  }

  if size > 0 and number[size - 1] == 0 { number[size - 1] = 1 }
  number
}

// Returns room that's full of junk, so that code which expects zeros there is caught.
pub fn room(size: Size) -> List<Limb> { List.filled(size, 0xab_cdef_1234_5678) }

pub fn value(number: [Limb]) -> Nat {
  var bytes = List<u8>()
  for limb in reverse number { bytes.extend(u64(limb).be_bytes()[1..]) }
  Nat.from_bytes(bytes)
}
