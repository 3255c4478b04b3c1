#!/usr/bin/env python3
"""Runs the built program, $PROGRAM, at real sizes and on real threads."""
import math
import random

import slow
from program import least_budget, rows, run, run_checks

# The known Wilson quotients within 100 of zero, for primes between one and two million.
KNOWN = {
    1282279: 20, 1306817: -30, 1308491: -55, 1433813: -32, 1638347: -45,
    1640147: -88, 1647931: 14, 1666403: 99, 1750901: 34, 1851953: -50,
}


def check_every_residue():
    """Tries many sizes of tree, and both sides of each power of two, where the terms get wider."""
    expected, factorial = {}, 1
    for number in range(2, 33_000):
        if all(number % d for d in range(2, math.isqrt(number) + 1)):
            expected[number] = factorial % number**2
        factorial *= number

    edges = [2**power + step for power in range(1, 16) for step in (-1, 0, 3)]
    for limit in edges + list(range(500, 33_000, 487)):
        wanted = {p: residue for p, residue in expected.items() if p <= limit}
        for budget in [least_budget(limit), "1G"]:
            found = rows(run(limit, "--all", "--memory", budget).stdout)
            assert {row.prime: row.residue for row in found} == wanted, (limit, budget)


def check_budgets_and_cores():
    output = run(300_000, "--all", cores=1).stdout
    for budget in [least_budget(300_000), "750K", "900K", "1100K", "1300K", "1G"]:
        assert run(300_000, "--all", "--memory", budget, cores=4).stdout == output, budget


def check_two_million():
    output = run(2_000_000, "--all", "--near", 100).stdout
    found = {row.prime: row for row in rows(output)}
    assert len(found) == 148_933
    assert [p for p, row in found.items() if row.label == "Wilson prime"] == [5, 13, 563]
    assert {p: row.quotient for p, row in found.items() if p > 10**6 and row.label} == KNOWN
    for prime in [max(found), *KNOWN, *random.Random(1).sample(list(found), 10)]:
        assert found[prime].residue == slow.residue(prime), prime

    for budget in [least_budget(2_000_000), "8500K"]:
        assert run(2_000_000, "--all", "--near", 100, "--memory", budget).stdout == output, budget


run_checks(check_every_residue, check_budgets_and_cores, check_two_million)
