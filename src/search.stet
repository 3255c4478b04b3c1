// A whole search, from the sieve to the residues.
import ./limbs { Limb }
import ./product_tree { ProductTree }
import ./remainder_tree { Trees }
import ./sieve { Limit, Prime }

// Each residue is (p - 1)! modulo p², for the prime at the same position.
pub data Results { primes: List<Prime>, residues: List<i128> } where primes.size == residues.size

pub fn run(limit: Limit) -> Results {
  primes = sieve.primes_up_to(limit)
  residues = residues_of(primes)
  Results { primes, residues }
}

fn residues_of(primes: [Prime]) -> List<i128> {
  if primes.is_empty() { return [] }

  factors = ProductTree.new(:factors, primes)
  squares = ProductTree.new(:squares, primes)
  var residues = List<i128>.filled(primes.size, 0)
  var work = List<Limb>.filled(remainder_tree.work_needed(primes.size, squares.term_bits), 0)
  remainder_tree.find_residues(Trees { factors, squares }, edit residues, edit work)
  residues
}
