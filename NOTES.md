# Notes

## Open questions
None.

## Rules that must always hold
1. Every residue is the one that I'd get by multiplying out (p-1)! slowly, modulo p².
2. Every prime in my range is tested, once, and nothing else is. With `--save`, an earlier run may have tested it, and a saved prime may be tested again where that's quicker, but it's counted and listed once.
3. A prime is called a Wilson prime exactly when p² divides (p-1)! + 1, and no near miss is left out.
4. Changing the budget never changes an answer, and nor does my processor.
5. The search never takes more memory than my budget, with ranges and saved hunts too, however large FILE has grown.
6. A budget that's too small is refused before any work starts, and the one that the refusal asks for works.
7. However a hunt is split up, killed, resumed or extended, and whatever `--near` and `--all` its other runs had, a run that finishes prints exactly what one fresh search with its own range and options would.
8. Work that was reported as done and saved is never lost by a later run or a kill.
9. Changing `--near` or `--all` never costs me saved work. If I go back to the earlier ones, all that I'd done with them is still done.
10. Hunts that earlier builds saved still open, with all their work, and can change options like any other.
11. A run that exits with 0 leaves a FILE that the next run opens with all that work, apart from the changes that README.md says go unnoticed.
12. A damaged FILE never gives me a wrong table, and one that's refused at the start is left as it was.

## Other rules
- A limit of 0 or 1 is a search of no primes.
- A limit has to be below 2^56. Memory runs out long before that.
- Small primes are near misses like any others, though every prime up to 19 is within 10 of zero.
- K, M and G are powers of 1,024, and a size with no unit is in bytes.
- The budget covers all of the search's data. The program's own code and stacks come on top of it, up to the fixed ceiling in README.md.
- The least budget is worked out before the sieve, from a bound on the number of primes in the range. It has room to list them all, even without `--all`.
- `--save` raises the least budget a little. That depends on the range, and not on what FILE holds.
- A tight budget drops levels first, and then uses fewer cores. A large search on more than eight cores sets aside 8M more. `--verbose` reports the most that the search could take.
- If one of its own checks fails, the program stops with exit code 101 and prints no results. It also exits with 101 if its output can't be written.
- Damaged work in FILE is done again, with no message. A first line with one wrong byte is left as it is, also with no message, and CR LF doesn't count as a wrong byte. If that line was only cut short, any run finishes it, but if it's both cut short and wrong, FILE is refused.
- New lines end in LF, even in a FILE whose others end in CR LF. If the last record lacks just its line break, any run adds one.
- A run that finds FILE changed only after it has printed its table still exits with 3. That table is right.
- If FILE is emptied in the instant between a look and a write, it gets that one line, and the next run refuses it. The run itself exits with 3.
- Another run may use FILE as soon as the search is over, even if the table is still being read.
- A run saves only the quotients that it lists. So its work counts as done for a run that lists no more than it did, and work with `--all` counts for every run.
- A run that lists more tests those primes again, even the near misses among them, since each gap would pay for its own factorial. The exception is the primes up to 2N + 1, all of which `--near N` lists.
- FILE is only added to, so it keeps its damaged lines, and work that was later done again, with other options or to join gaps. With `--all`, it takes about 17 bytes for each prime.
- `--progress` on a range with no primes prints one line, `Done 0 of 0 primes.`
