# Notes

## Open questions
- **What is a near miss?** The spec doesn't say. Here it's a prime whose Wilson quotient, ((p-1)! + 1) / p, is within 10 of a multiple of p without being one. `--near` sets another distance.
- **What does the budget cover?** Here it's all of the search's data: the sieve, the results, the tree levels and the arithmetic's workspace. The program's own code and stacks come on top of it, which is about 1.5M, and up to 0.1M for each core.
- **Should a search without `--all` be allowed a smaller budget?** The least budget has room to list every prime, since there's no telling beforehand how many are near misses. So it's about twice what such a search takes: 10,000,000 is refused with 19M, and peaks at 9M. Printing each block as it's done, or stopping if the near misses outgrow their room, would let it run.
- **Should a long search show its results as it goes?** Nothing is printed until it has all finished, so one that's interrupted loses everything, and there's no way to start from a lower limit. Printing as it goes would mean that a search whose check fails has already printed some rows.
- **Should a budget that's more than the machine has be refused?** They aren't compared. If the system won't hand over the memory, the program stops with exit code 102. But one that promises more than it has may kill the program partway through.
- **How literally is the spec's method meant?** It's still product trees, an accumulating remainder tree, schoolbook and Toom-Cook, with no FFT. But the trees carry only the large primes of the half factorial, their top levels are dropped under any budget, and a leaf is a few hundred primes. README.md says how the rest is made up.

## Rules that must always hold
1. Every residue is the one that I'd get by multiplying out (p-1)! slowly, modulo p².
2. Every prime up to my limit is tested, once, and nothing else is.
3. A prime is called a Wilson prime exactly when p² divides (p-1)! + 1, and no near miss is left out.
4. Changing the budget never changes an answer.
5. The search never takes more memory than my budget.
6. A budget that's too small is refused before any work starts, and the one that the refusal asks for works.

## Other rules
- The limit is included, and a limit of 0 or 1 is a search of no primes.
- A limit has to be below 2^56. Memory runs out long before that.
- Small primes are near misses like any others, though every prime up to 19 is within 10 of zero.
- K, M and G are powers of 1,024, and a size with no unit is in bytes.
- The least budget is worked out before the sieve, from a bound on the number of primes.
- A tight budget drops levels first, and then uses fewer cores. `--verbose` reports the most that the search could take.
- If one of its own checks fails, the program stops with exit code 101 and prints no results. It also exits with 101 if its output can't be written.
