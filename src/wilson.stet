// What a residue, (p - 1)! modulo p², says about its prime.
import ./sieve { Prime }

pub type Distance = Int where it >= 0

pub table Verdict | label: Str {
  wilson_prime    | "Wilson prime"
  near_miss       | "near miss"
  ordinary        | ""
}

// Returns the Wilson quotient, ((p - 1)! + 1) / p, modulo p. Of the values that it could be written
// as, this is the one that's closest to zero.
pub fn quotient(prime: Prime, residue: i128) -> Int {
  require 0 <= residue < i128(prime) * prime
  claim -prime < 2 * result <= prime
  claim residue + 1 == result * prime or residue + 1 == (result + prime) * prime
  claim residue_for(prime, result) == residue

  // Wilson's theorem makes this a test of all the arithmetic that led here.
  if (residue + 1) % prime != 0 { panic("a residue breaks Wilson's theorem") }

  multiple = Int((residue + 1) / prime)
  if 2 * multiple > prime { multiple - prime } else { multiple }
}

// Returns the residue that has this quotient.
pub fn residue_for(prime: Prime, quotient: Int) -> i128 {
  i128(if quotient > 0 { quotient } else { quotient + prime }) * prime - 1
}

pub fn verdict(prime: Prime, residue: i128, near: Distance) -> Verdict {
  require 0 <= residue < i128(prime) * prime
  claim (result is :wilson_prime) == ((residue + 1) % (prime * prime) == 0)

  // A prime is reported just when residue + 1 is within `near` times p of a multiple of p².
  claim (result is not :ordinary)
    == (residue + 1 <= near * prime or prime * prime - (residue + 1) <= near * prime)

  distance = quotient(prime, residue).abs()
  if distance == 0 { :wilson_prime } else if distance <= near { :near_miss } else { :ordinary }
}

test quotient {
  2, 1   => 1
  5, 24  => 0
  7, 34  => -2
  11, 10 => 1
}

test residue_for {
  2, 1  => 1
  5, 0  => 24
  7, -2 => 34
}

test verdict {
  5, 24, 0 => :wilson_prime
  7, 34, 1 => :ordinary
  7, 34, 2 => :near_miss
}

test "the largest square doesn't overflow" {
  prime = (1 << 56) - 5
  expect verdict(prime, i128(prime) * prime - 1, 0) == :wilson_prime
  expect quotient(prime, i128(prime) * (prime - 3) - 1) == -3
}
