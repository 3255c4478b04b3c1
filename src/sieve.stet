// The sieve of Eratosthenes, with a bit for each odd number.
import ./limbs { max_limb }

// Each factor has to fit in a limb. No machine has the memory for a search that comes near that.
pub type Limit = Int where 0 <= it <= max_limb
pub type Prime = Int where 2 <= it <= max_limb

pub fn primes_up_to(limit: Limit) -> List<Prime> {
  var primes = List<Prime>(), crossed_out = List<u8>.filled(table_bytes(limit), 0)
  primes.reserve(max_prime_count(limit))
  if limit >= 2 { primes.push(2) }
  for number in 3..=limit by 2 {
    if crossed_out[number / 16] & bit_for(number) != 0 { continue }
    primes.push(number)
    if number > limit / number { continue }
    for multiple in number * number..=limit by 2 * number {
      crossed_out[multiple / 16] |= bit_for(multiple)
    }
  }

  primes
}

pub fn table_bytes(limit: Limit) -> Size { limit / 16 + 1 }

// Lets memory be planned before any is taken. Rosser and Schoenfeld showed that there are fewer
// than 1.25506 x / ln x primes up to x, which is under 11/6 x / log2 x.
pub fn max_prime_count(limit: Limit) -> Size {
  if limit < 2 { return 0 }
  11 * limit / (6 * (u64(limit).bit_width() - 1))
}

inline fn bit_for(odd: Size) -> u8 { u8(1) << (odd / 2 % 8) }
