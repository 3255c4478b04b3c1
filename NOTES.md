# Notes

## Open questions
- **What is a near miss?** The spec doesn't say. Here it's a prime whose Wilson quotient, ((p-1)! + 1) / p, is within 10 of a multiple of p without being one. `--near` sets another distance.
- **What does the budget cover?** Here it's all of the search's data: the sieve, the primes, their results, the tree levels and the arithmetic's workspace. The program's own code and stacks come on top of it.

## Rules that must always hold
1. Every residue is the one that I'd get by multiplying out (p-1)! slowly, modulo p².
2. Every prime up to my limit is tested, once, and nothing else is.
3. A prime is called a Wilson prime exactly when p² divides (p-1)! + 1, and no near miss is left out.
4. Changing the budget never changes an answer.
5. The search never takes more memory than my budget.
6. A budget that's too small is refused before any work starts, and the one that the refusal asks for works.
