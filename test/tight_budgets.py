#!/usr/bin/env python3
"""Checks that tight budgets are enough for large searches by $PROGRAM, and change no answer."""
from program import least_budget, run, run_checks, skip_if_unoptimized


def check_every_level_has_room():
    """Room is tightest just below a power of two, and just below where the blocks gain a level."""
    for limit in [151_900, 321_700, 679_200, 1_429_800, *(2**bits - 1 for bits in range(18, 22))]:
        expected = run(limit, "--all").stdout
        least = int(least_budget(limit).removesuffix("K")) << 10
        for budget in range(least, least * 17 // 16, least // 128):
            output = run(limit, "--all", "--memory", budget, cores=1).stdout
            assert output == expected, (limit, budget)


def check_ten_million():
    roomy = run(10_000_000, "--all").stdout
    assert roomy.endswith("664,579 primes up to 10,000,000: 3 Wilson primes and 39 near misses.\n")
    for budget, is_dropping in [("64M", False), ("40M", True), ("20M", True)]:
        result = run(10_000_000, "--all", "--verbose", "--memory", budget, cores=4)
        assert result.stdout == roomy, budget
        assert ("kept 6 of 6 levels" not in result.stderr) == is_dropping, budget


skip_if_unoptimized()
run_checks(check_every_level_has_room, check_ten_million)
