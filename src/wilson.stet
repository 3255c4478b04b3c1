// What a residue, (p - 1)! modulo p², says about its prime.
import ./sieve { Prime }

pub type Distance = Int where it >= 0

// Every quotient is within this of zero, so it's how much --all lists.
pub const any_distance = Int.max_value()

pub table Verdict | label: Str {
  wilson_prime    | "Wilson prime"
  near_miss       | "near miss"
  ordinary        | ""
}

pub spec fn is_wilson_prime(prime: Prime, residue: Int) -> Bool {
  (residue + 1) % (prime * prime) == 0
}

// A prime is reported just when residue + 1 is within `distance` times p of a multiple of p².
pub spec fn is_near(prime: Prime, residue: Int, distance: Int) -> Bool {
  residue + 1 <= distance * prime or prime * prime - (residue + 1) <= distance * prime
}

// The quotient gives the residue back, in half the space.
pub type Listing { pub readonly prime: Prime, pub readonly quotient: Int }
  claim -@prime < 2 * @quotient <= @prime

pub fn Listing.new(prime: Prime, residue: i128) -> Listing {
  claim result.prime == prime and result.residue() == residue

  Listing { prime, quotient: quotient(prime, residue) }
}

// Returns none if the quotient isn't as close to zero as it can be written.
pub fn Listing.of(prime: Prime, quotient: Int) -> Listing? {
  if -((prime - 1) / 2) <= quotient <= prime / 2 { Listing { prime, quotient } } else { none }
}

// Returns a listing whose quotient is as far from zero as this prime's can be.
pub fn Listing.furthest(prime: Prime) -> Listing { Listing { prime, quotient: prime / 2 } }

pub fn Listing.residue(self) -> i128 {
  claim never panics
  claim 0 <= result < @prime * @prime
  claim result + 1 == @quotient * @prime or result + 1 == (@quotient + @prime) * @prime

  residue_for(@prime, @quotient)
}

pub fn Listing.is_within(self, distance: Distance) -> Bool {
  claim result == is_near(@prime, @residue(), distance)

  @verdict(distance) is not :ordinary
}

pub fn Listing.verdict(self, near: Distance) -> Verdict {
  claim (result is :wilson_prime) == is_wilson_prime(@prime, @residue())
  claim (result is not :ordinary) == is_near(@prime, @residue(), near)

  distance = @quotient.abs()
  if distance == 0 { :wilson_prime } else if distance <= near { :near_miss } else { :ordinary }
}

// Returns the Wilson quotient, ((p - 1)! + 1) / p, modulo p. Of the values that it could be written
// as, this is the one that's closest to zero.
fn quotient(prime: Prime, residue: i128) -> Int {
  require 0 <= residue < i128(prime) * prime
  claim -prime < 2 * result <= prime
  claim residue + 1 == result * prime or residue + 1 == (result + prime) * prime
  claim residue_for(prime, result) == residue

  // Wilson's theorem makes this a test of all the arithmetic that led here.
  if (residue + 1) % prime != 0 { panic("a residue breaks Wilson's theorem") }

  multiple = Int((residue + 1) / prime)
  if 2 * multiple > prime { multiple - prime } else { multiple }
}

// Returns the residue that has this quotient.
fn residue_for(prime: Prime, quotient: Int) -> i128 {
  i128(if quotient > 0 { quotient } else { quotient + prime }) * prime - 1
}

// A Wilson prime is listed at any distance, a near miss at any greater one, and every prime at the
// greatest.
pub proof fn nearness_grows(listing: Listing, near: Distance, further: Distance) {
  require near <= further

  spec prime = listing.prime
  spec residue = listing.residue()
  claim if is_wilson_prime(prime, residue) { is_near(prime, residue, near) }
  claim if is_near(prime, residue, near) { is_near(prime, residue, further) }
  claim is_near(prime, residue, Int.max_value())
}
