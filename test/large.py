#!/usr/bin/env python3
"""Runs $PROGRAM past 2^25, where the leaves go over from floats to integers."""
import bisect
import hashlib
import math

from program import run, skip_if_unoptimized

LIMIT = 34_000_000

# The known Wilson quotients within 100 of zero, from twenty million to the limit.
KNOWN = {
    20951477: 25, 20972977: 58, 21561013: -90, 23818681: 23, 27783521: -51, 27812887: 21,
    29085907: 9, 29327513: 13, 30959321: 24, 33187157: 60, 33968041: 12,
}

# The SHA-256 of a line "prime residue" for every prime up to the limit. They were worked out with
# GMP, by one plain remainder tree over the whole of (p-1)!, so without Morley's congruence.
ALL_RESIDUES = "87106c33eb778b450f6ff327f981f57ac76474ca270a7f305a304a85e7a9d46e"


def slow_residue(prime):
    product, square = 1, prime * prime
    for first in range(1, prime, 16):
        product = product * math.prod(range(first, min(first + 16, prime))) % square
    return product


def check_ten_million():
    roomy = run(10_000_000, "--all").stdout
    assert roomy.endswith("664,579 primes up to 10,000,000: 3 Wilson primes and 39 near misses.\n")
    for budget, is_dropping in [("64M", False), ("40M", True), ("20M", True)]:
        result = run(10_000_000, "--all", "--verbose", "--memory", budget, cores=4)
        assert result.stdout == roomy, budget
        assert ("kept 6 of 6 levels" not in result.stderr) == is_dropping, budget


def primes_up_to(limit):
    is_prime = bytearray([0, 0]) + bytearray([1]) * (limit - 1)
    for number in range(2, math.isqrt(limit) + 1):
        if is_prime[number]:
            is_prime[2 * number :: number] = bytes(limit // number - 1)
    return [number for number, flag in enumerate(is_prime) if flag]


def check_wide_squares():
    lines = run(LIMIT, "--all", "--near", 100).stdout.splitlines()[1:-1]
    primes = [int(line.split()[0]) for line in lines]
    assert primes == primes_up_to(LIMIT)

    residues = "".join("{} {}\n".format(*line.split()) for line in lines)
    assert hashlib.sha256(residues.encode()).hexdigest() == ALL_RESIDUES

    misses = (line.split() for line in lines if line.endswith("near miss"))
    assert {int(row[0]): int(row[2]) for row in misses if int(row[0]) > 20_000_000} == KNOWN

    # A leaf has at most 512 primes. So these are in floats, in the leaf at the edge, and past it.
    edge = bisect.bisect(primes, 2**25)
    sample = [edge - 513, edge - 1, edge, edge + 512]
    for index in [primes.index(8_315_831), primes.index(29_085_907), *sample, -1]:
        assert int(lines[index].split()[1]) == slow_residue(primes[index]), primes[index]

    for low in [33_000_000, 33_990_000, primes[-1]]:
        part = run(LIMIT, "--from", low, "--all", "--near", 100).stdout.splitlines()[1:-1]
        assert part == lines[bisect.bisect_left(primes, low) :], low


skip_if_unoptimized()
check_ten_million()
check_wide_squares()
