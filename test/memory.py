#!/usr/bin/env python3
"""Checks that $PROGRAM keeps to its budget on real cores, and that the least budget is enough."""
import os
import pathlib
import re
import subprocess
import sys
import tempfile

from program import check_peak, least_budget, planned_bytes, run, skip_if_unoptimized, start

# The ceiling on the program itself, which README.md states. The most that was measured is 3417K on
# one core, 4092K on four and 7179K on 16.
OWN_BYTES, OWN_BYTES_PER_CORE = 3328 << 10, 256 << 10


def check_peak_memory():
    for megabytes, cores, used in [(20, 4, 1), (30, 4, 2), (40, 4, 4), (64, 4, 4), (64, 8, 7)]:
        check_peak(10_000_000, megabytes, cores, used)

    # Here each core's longest list ends halfway through a huge page.
    check_peak(16_000_000, 229, cores=16, used=16)


def check_lists_of_many_lengths():
    """The plan has to cover what the machine hands over, which may be more than was asked for.

    In this range, each core's longest list grows by more than a huge page, so it ends in every part
    of one. Many cores multiply any error in one core's share.
    """
    for limit in range(11_000_000, 18_000_000, 700_000):
        check_peak(limit, 1024, cores=16, used=16)


def bytes_over_plan(program, arguments, cores):
    """The table is too long for the pipe, so the child waits there while its peak is read."""
    arguments = [*arguments, "--all", "--verbose"]
    child = start(arguments, cores, stdout=subprocess.PIPE, executable=program)
    child.stdout.readline()
    status = pathlib.Path(f"/proc/{child.pid}/status").read_text()
    _, report = child.communicate()
    assert child.returncode == 0, report
    return (int(re.search(r"VmHWM:\s+(\d+)", status)[1]) << 10) - planned_bytes(report)


def check_own_memory():
    """A large plan has room to spare, which hides part of the program. A small one has little.

    A file that's written in one go is cached in large pieces, so the most of its code is in memory.
    """
    with tempfile.TemporaryDirectory(dir=".") as folder:
        program = pathlib.Path(folder, "wilson")
        program.write_bytes(pathlib.Path(os.environ["PROGRAM"]).read_bytes())
        program.chmod(0o700)
        for cores in [1, 4, 16]:
            ceiling = OWN_BYTES + cores * OWN_BYTES_PER_CORE
            for limit in [100_000, 1_000_000]:
                for options in [[], ["--progress", "--save", f"{folder}/{limit}-{cores}"]]:
                    own = bytes_over_plan(program, [limit, *options], cores)
                    assert own <= ceiling, (limit, cores, options, own)


def check_every_level_has_room():
    """Room is tightest just below a power of two, and just below where the blocks gain a level."""
    for limit in [151_900, 321_700, 679_200, 1_429_800, *(2**bits - 1 for bits in range(18, 22))]:
        expected = run(limit, "--all").stdout
        least = int(least_budget(limit).removesuffix("K")) << 10
        for budget in range(least, least * 17 // 16, least // 128):
            output = run(limit, "--all", "--memory", budget, cores=1).stdout
            assert output == expected, (limit, budget)


skip_if_unoptimized()
check_lists_of_many_lengths()
check_peak_memory()
if sys.platform == "linux":
    check_own_memory()
check_every_level_has_room()
