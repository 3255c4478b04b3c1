// The options that decide which primes a run lists.
import ./wilson { Distance, any_distance }

pub data Settings { near: Distance, all: Bool }

// Returns how far from zero the quotient of a listed prime can be. With --all, `near` only decides
// what's called a near miss.
pub fn Settings.listed_within(self) -> Distance {
  if @all { any_distance } else { @near }
}
