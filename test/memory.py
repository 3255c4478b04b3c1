#!/usr/bin/env python3
"""Checks that $PROGRAM keeps to its budget on real cores, and that the least budget is enough."""
from program import check_peak, least_budget, run, skip_if_unoptimized


def check_peak_memory():
    for megabytes, cores, used in [(20, 4, 1), (30, 4, 2), (40, 4, 4), (64, 4, 4), (64, 8, 7)]:
        check_peak(10_000_000, megabytes, cores, used)

    # Here each core's longest list ends halfway through a huge page.
    check_peak(16_000_000, 229, cores=16, used=16)


def check_lists_of_many_lengths():
    """The plan has to cover what the machine hands over, which may be more than was asked for.

    In this range, each core's longest list grows by more than a huge page, so it ends in every part
    of one. Many cores multiply any error in one core's share.
    """
    for limit in range(11_000_000, 18_000_000, 700_000):
        check_peak(limit, 1024, cores=16, used=16)


def check_every_level_has_room():
    """Room is tightest just below a power of two, and just below where the blocks gain a level."""
    for limit in [151_900, 321_700, 679_200, 1_429_800, *(2**bits - 1 for bits in range(18, 22))]:
        expected = run(limit, "--all").stdout
        least = int(least_budget(limit).removesuffix("K")) << 10
        for budget in range(least, least * 17 // 16, least // 128):
            output = run(limit, "--all", "--memory", budget, cores=1).stdout
            assert output == expected, (limit, budget)


skip_if_unoptimized()
check_lists_of_many_lengths()
check_peak_memory()
check_every_level_has_room()
