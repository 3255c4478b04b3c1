# Reviews

## 2027-01-07, of 998b349
**No bug was found.**

### What was tried
- 13,418 random runs up to 4,900,000, with changing ranges, `--near`, `--all`, budgets and cores, most of them installments of a saved hunt. Every row and last line matched a separate GMP program's, and each installment started from just the work that NOTES.md says it can use.
- Every residue in ranges across 2^25, 2^26 and 2^28 matched GMP's. The ends of ranges across 2^31 and 2^32 matched slow factorials. 980,000,000 to 1,000,000,000 ran inside 200M, and ends with the same rows as a narrow range.
- Peak memory in 925 runs, from the least budget up and on 1 to 16 cores, stayed within the plan plus README.md's ceiling. The closest was 253K under.
- FILE cut short, changed and missing a byte at every position, doubled, joined to another hunt and padded with junk. Each run printed a fresh search's table, or refused FILE and left it alone.
- FILE through links, under odd names, as a folder, a pipe or a device, in use by another run, and removed, replaced or emptied during a run. Failed reads, writes, syncs and locks, and a sync that took 40 s.
- Signals, a minute's suspension, a slow reader, closed or full output, odd numbers and sizes, and the largest limit.

### For the owner to decide
None of these breaks a rule, and the first three are in NOTES.md already. But each could cost a user time or work.

1. **Should a slightly wider `--near` cost a whole search?** On a hunt saved with `100000000 --near 100`, `--near 101` starts at `Done 46 of 5,761,455 primes.` and took 90 s, to find three more near misses. Without `--progress`, nothing says that the work is being done again. Saving more quotients would make FILE larger.
2. **Should one damaged byte in the first line shut out the whole hunt?** With one digit of that line's checksum changed, the same hunt is refused with exit code 3, though all its records are whole. So is a hunt whose line ends have become CR LF. Putting the first line back recovers all the work in the first case, but nothing tells the user so.
3. **May saved work make a search slower?** After saving the 40 ranges from N to N + 100, for N = 999,900,000 and every 2,500 after it, `1000000000 --from 999900000 --save FILE` took 41 s. Without `--save` it took 12 s. With 100 such ranges just below 100,000,000, it was 11 s against 1.6 s. The tables were right.
4. **Should a run notice that FILE was emptied or copied over while it ran?** Emptied during `20000000 --save FILE --progress`, the run reports every prime as done and exits with 0. The next run refuses FILE as not a hunt, so even the work that was saved after the emptying can't be used. If an older copy is written over FILE, only the work that the copy lacks is lost, also with no message. Removing FILE, or renaming another over it, does stop the run, with exit code 3.

### What's called proved
README.md claimed too much for saved hunts. In a scratch copy, these three slips together left every claim proved:
- Each piece is saved without being searched. `600 --near 0 --save hunt` then printed `Tested 109 primes up to 600: 0 Wilson primes and 0 near misses.`
- A FILE that isn't a hunt is accepted, and added to.
- FILE's lock is a shared one, so two runs could write over each other's lines.

The committed program has none of them, and README.md now says that those jobs are only tested.

## 2027-01-07, second review, of 3bb28ac
**One bug was found, of speed.** No answer was wrong. This review looked where the first one didn't.

### Bug: without AVX2, a search of seconds takes minutes
That's any x86-64 processor from before 2013, many later Celerons and Pentiums, and a virtual machine with a generic processor. None was at hand, so the committed build ran under gdb, with those features hidden from its check at startup. After `stet build`:

    gdb -q -batch -ex 'break find_level' -ex run -ex finish -ex 'set $rax &= 15' -ex continue --args tmp/main 3000000

- **The right answer** is the table in seconds. SPEC.md asks for a command that an amateur can run, and neither it nor README.md asks for a certain processor. This project's own build from before the tuning, eb26a02, takes 6 s with the same features hidden.
- **What it did:** it printed the right table after 178 s, and took 165 s on a second try. Nothing warns the user, and the slowest case in README.md is "three times as long".

| Limit | Cores | With AVX-512 | Without AVX2 | eb26a02 without AVX2 |
|-:|-:|-:|-:|-:|
| 300,000 | 1 | | 24 s | 0.8 s |
| 1,000,000 | 4 | 0.3 s | 44 s | 1.3 s |
| 3,000,000 | 4 | 0.3 s | 178 s | 6.1 s |
| 10,000,000 | 4 | 1.2 s | stopped after 400 s | |

All but the 1.2 s include gdb's own start.

### What else was tried
Answers were compared with a new GMP program's, which doesn't use Morley's congruence.
- Every residue up to 36,000,000, with AVX-512 and with `--no-avx512`, and 600 random ranges with the latter, most near their least budgets.
- Every limit up to 12,000 at its least budget, every range within 130, and 400 ranges around the closest and the furthest runs of primes.
- Every residue from 990,000,000 to 1,000,000,000 and from 1,999,000,000 to 2,000,000,000, and ranges that end at 10,000,000,000 and 11,774,118,061.
- 200 hunts that real builds of 2b978c1 or 4bbf556 began, passed between those and today's in 3,600 runs, with changing options and 178 kills. No reported work was lost. No least budget was above 4bbf556's, in 400 ranges.
- Six runs racing to start the same FILE, 300 times. 1,500 extensions of one hunt. 600 FILEs with zeroed, stale or swapped sectors after the first, as a power cut might leave. Real power cuts still weren't tried.
- Peak memory with 17 to 256 cores set, and at the least budget at 67,200,000 and for ranges up to 2,000,000,000. All stayed within the plan plus README.md's ceiling.
- Closed standard streams, a terminal, a non-blocking pipe, output added to FILE itself, repeated options, and low limits on memory, stack and open files.

### For the owner to decide
Neither breaks a rule. The first review's four questions are still open too.

1. **Should one prime take longer than a range that holds it?** Checking a published near miss by `11774118061 --from 11774118061` took 141 s, on one core. `--from 11774117400`, with 29 primes, took 87 s on four. The GMP program took 72 s for the one prime.
2. **Should FILE be refused when it's also the output?** `600 --save hunt > hunt` exits with 0, but its table has overwritten the saved work, and the next run refuses FILE. `>> hunt` does no harm.
