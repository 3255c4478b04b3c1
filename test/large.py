#!/usr/bin/env python3
"""Runs $PROGRAM past 2^25, where the leaves go over from floats to integers."""
import bisect
import hashlib

import slow
from program import row_lines, rows, run, run_checks, skip_if_unoptimized

LIMIT = 34_000_000

# The known Wilson quotients within 100 of zero, from twenty million to the limit.
KNOWN = {
    20951477: 25, 20972977: 58, 21561013: -90, 23818681: 23, 27783521: -51, 27812887: 21,
    29085907: 9, 29327513: 13, 30959321: 24, 33187157: 60, 33968041: 12,
}

# The SHA-256 of a line "prime residue" for every prime up to the limit. They were worked out with
# GMP, by one plain remainder tree over the whole of (p-1)!, so without Morley's congruence.
ALL_RESIDUES = "87106c33eb778b450f6ff327f981f57ac76474ca270a7f305a304a85e7a9d46e"


def check_wide_squares():
    table = run(LIMIT, "--all", "--near", 100).stdout
    found = rows(table)
    primes = [row.prime for row in found]
    assert primes == slow.primes_up_to(LIMIT)

    residues = "".join(f"{row.prime} {row.residue}\n" for row in found)
    assert hashlib.sha256(residues.encode()).hexdigest() == ALL_RESIDUES

    misses = (row for row in found if row.label == "near miss")
    assert {row.prime: row.quotient for row in misses if row.prime > 20_000_000} == KNOWN

    # A leaf has at most 512 primes. So these are in floats, in the leaf at the edge, and past it.
    edge = bisect.bisect(primes, 2**25)
    sample = [edge - 513, edge - 1, edge, edge + 512]
    for index in [primes.index(8_315_831), primes.index(29_085_907), *sample, -1]:
        assert found[index].residue == slow.residue(primes[index]), primes[index]

    lines = row_lines(table)
    for low in [33_000_000, 33_990_000, primes[-1]]:
        part = row_lines(run(LIMIT, "--from", low, "--all", "--near", 100).stdout)
        assert part == lines[bisect.bisect_left(primes, low) :], low


skip_if_unoptimized()
run_checks(check_wide_squares)
