import sim
import tasks

test quotient {
  2, 1   => 1
  5, 24  => 0
  7, 34  => -2
  11, 10 => 1
}

test residue_for {
  2, 1  => 1
  5, 0  => 24
  7, -2 => 34
}

fn verdict(prime: Prime, residue: i128, near: Distance) -> Verdict {
  Listing.new(prime, residue).verdict(near)
}

test verdict {
  5, 24, 0 => :wilson_prime
  7, 34, 1 => :ordinary
  7, 34, 2 => :near_miss
}

test "the largest square doesn't overflow" {
  prime = (1 << 56) - 5
  expect verdict(prime, i128(prime) * prime - 1, 0) == :wilson_prime
  expect quotient(prime, i128(prime) * (prime - 3) - 1) == -3
}

test "a residue that breaks Wilson's theorem stops the search" {
  sim.allow_panics(1)
  expect tasks.isolated(() => Listing.new(7, 35).quotient) fails tasks.StopReport { .. }
}
