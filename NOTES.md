# Notes

## Open questions
None.

## Rules that must always hold
1. Every residue is the one that I'd get by multiplying out (p-1)! slowly, modulo p².
2. Every prime in my range is tested, once, and nothing else is. With `--save`, an earlier run may have tested it, and a saved prime may be tested again where that's quicker, but it's counted and listed once.
3. A prime is called a Wilson prime exactly when p² divides (p-1)! + 1, and no near miss is left out.
4. The table depends only on my range, `--near` and `--all`. It's the same for every budget and processor, however a hunt was split up, killed, resumed or extended, and whatever options its other runs had.
5. No search takes more memory than my budget, however large FILE has grown. A budget that's too small is refused before any work starts, and the one that the refusal asks for works.
6. Saved work is never lost. That's all the work that a run reported as done and saved, and all the work of a run that exited with 0. After a kill or any later run, FILE still opens, and that work is still done for the `--near` and `--all` that I did it with. A hunt that an earlier build saved is no different, and can change options like any other. The exception is a FILE that something else has changed, as README.md describes.
7. A damaged FILE never gives me a wrong table, and one that's refused at the start is left as it was.

## Other rules
- A limit of 0 or 1 is a search of no primes. A limit has to be below 2^56, though memory runs out long before that.
- Small primes are near misses like any others, though every prime up to 19 is within 10 of zero.
- `--progress` on a range with no primes prints one line, `Done 0 of 0 primes.`
- K, M and G are powers of 1,024, and a size with no unit is in bytes.
- The least budget is worked out before the sieve, from a bound on the number of primes in the range. It has room to list them all, even without `--all`.
- `--save` raises the least budget a little. That depends on the range, and not on what FILE holds.
- A large search on more than eight cores sets aside 8M more. `--verbose` reports the most that the search could take.
- If one of its own checks fails, the program stops with exit code 101 and prints no results. It also exits with 101 if its output can't be written.
- A run that lists more than the saved work did tests even the saved near misses again, since each gap would pay for its own factorial. The exception is the primes up to 2N + 1, all of which `--near N` lists.
- FILE keeps its damaged lines, and work that was later done again. With `--all`, it takes about 17 bytes for each prime.
- No message tells me of damaged work, or of one wrong byte in the first line. CR LF doesn't count as a wrong byte. If that line was only cut short, any run finishes it, but if it's both cut short and wrong, FILE is refused.
- New lines end in LF, even in a FILE whose others end in CR LF. If the last record lacks just its line break, any run adds one.
- Another run may use FILE as soon as the search is over, even if the table is still being read.
- A run that finds FILE changed only after it has printed its table still exits with 3. That table is right.
- If FILE is emptied in the instant between a look and a write, it gets that one line, and the next run refuses it. The run itself exits with 3.
