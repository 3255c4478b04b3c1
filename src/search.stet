// A whole search, from the sieve to the residues.
import ./limbs { Limb }
import ./plan { Budget, Plan }
import ./product_tree { ProductTree }
import ./remainder_tree { Trees }
import ./sieve { Prime }

// Each residue is (p - 1)! modulo p², for the prime at the same position.
pub data Results { primes: List<Prime>, residues: List<i128>, plan: Plan }
  where primes.size == residues.size

pub fn run(budget: Budget) -> Results {
  primes = sieve.primes_up_to(budget.limit)
  chosen = budget.plan(primes.size)
  residues = residues_of(primes, chosen)
  Results { primes, residues, plan: chosen }
}

fn residues_of(primes: [Prime], chosen: Plan) -> List<i128> {
  if primes.is_empty() { return [] }

  var work = List<Limb>.filled(chosen.work_size, 0)
  var factors = ProductTree.new(:factors, primes), squares = ProductTree.new(:squares, primes)
  factors.keep(chosen.factors, edit work)
  squares.keep(chosen.squares, edit work)

  var residues = List<i128>.filled(primes.size, 0)

  // allow(slow-guard): The workspace is only checked once for each search.
  remainder_tree.find_residues(Trees { factors, squares }, edit residues, edit work)
  residues
}
