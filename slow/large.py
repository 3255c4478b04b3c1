#!/usr/bin/env python3
"""Runs searches that are too long for a development build: slow/large.py PROGRAM"""
import subprocess
import sys

# Squares above 2^50 are worked on in integers, and not in floats. These primes are on either side.
LAST_NARROW, FIRST_WIDE = 33_554_393, 33_554_467


def run(*arguments):
    command = [sys.argv[1], *map(str, arguments)]
    return subprocess.run(command, capture_output=True, text=True, check=True)


def slow_residue(prime):
    product, square = 1, prime * prime
    for factor in range(2, prime):
        product = product * factor % square
    return product


def check_ten_million():
    roomy = run(10_000_000, "--all").stdout
    assert roomy.endswith("664,579 primes up to 10,000,000: 3 Wilson primes and 39 near misses.\n")
    for budget, is_dropping in [("64M", False), ("40M", True), ("20M", True)]:
        result = run(10_000_000, "--all", "--verbose", "--memory", budget)
        assert result.stdout == roomy, budget
        assert ("kept 6 of 6 levels" not in result.stderr) == is_dropping, budget


def check_wide_squares():
    cells = (line.split() for line in run(35_000_000, "--all").stdout.splitlines()[1:-1])
    residues = {int(row[0]): int(row[1]) for row in cells}
    for prime in [8_315_831, 29_085_907, LAST_NARROW, FIRST_WIDE, max(residues)]:
        assert residues[prime] == slow_residue(prime), prime


check_ten_million()
check_wide_squares()
