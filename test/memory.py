#!/usr/bin/env python3
"""Checks that $PROGRAM keeps to its budget on real cores, and that its own memory is bounded."""
import os
import pathlib
import re
import select
import subprocess
import sys

from program import run_checks, skip_if_unoptimized, start

# The ceiling on the program itself, which README.md states. The most that was measured is 3417K on
# one core, 4092K on four and 7179K on 16.
OWN_BYTES, OWN_BYTES_PER_CORE = 3328 << 10, 256 << 10

# A large search may go over its plan by the code that's in memory, and by this for its stacks.
STACK_BYTES = 768 << 10

# However much the code takes, a large search goes no further over its plan than this. The most that
# was measured is 1923K.
MAX_OVER_PLAN_BYTES = 2304 << 10


def planned_bytes(report):
    return int(re.search(r"Took up to ([\d,]+) bytes", report)[1].replace(",", ""))


def watch_code_bytes(child):
    """Waits for the child's report, and returns the most of its code that was in memory.

    That's from 2M to 3M, depending on how the system happens to have cached the program's file.
    """
    if sys.platform != "linux":
        return os.path.getsize(os.environ["PROGRAM"])

    kilobytes = [0]
    while not select.select([child.stderr], [], [], 0.02)[0]:
        with open(f"/proc/{child.pid}/status") as status:
            kilobytes += map(int, re.findall(r"RssFile:\s+(\d+)", status.read()))
    return max(kilobytes) << 10


def check_peak(limit, megabytes, cores, used, options=(), listing="--all"):
    """A child's peak starts at the script's own, so this has to run before the script grows."""
    arguments = [limit, listing, "--verbose", "--memory", f"{megabytes}M", *options]
    child = start(arguments, cores, stdout=subprocess.DEVNULL)
    own = min(watch_code_bytes(child) + STACK_BYTES, MAX_OVER_PLAN_BYTES)
    report = child.stderr.read()
    _, status, usage = os.wait4(child.pid, 0)
    assert status == 0 and f"on {used} core" in report, report

    planned = planned_bytes(report)
    peak = usage.ru_maxrss * (1 if sys.platform == "darwin" else 1024)
    assert planned <= megabytes << 20 and peak <= planned + own, (limit, report, peak, own)


def check_whole_searches():
    for megabytes, cores, used in [(20, 4, 1), (30, 4, 2), (40, 4, 4), (64, 4, 4), (64, 8, 7)]:
        check_peak(10_000_000, megabytes, cores, used)

    # Here each core's longest list ends halfway through a huge page.
    check_peak(16_000_000, 229, cores=16, used=16)


def check_ranges_and_saved_hunts():
    check_peak(16_000_000, 18, cores=4, used=1, options=["--from", 11_500_000])

    save = ["--save", "hunt"]
    check_peak(10_000_000, 22, cores=4, used=1, options=save)
    check_peak(25_000_000, 256, cores=4, used=4, options=save)

    # By now the file is larger than these whole budgets.
    assert os.path.getsize("hunt") > 22 << 20
    check_peak(10_000_000, 22, cores=4, used=1, options=save)
    check_peak(26_000_000, 20, cores=4, used=1, options=["--from", 21_500_000, *save])

    # Other options read the same file, and then a run that lists more does their work again.
    beyond = ["--from", 25_500_000, *save]
    check_peak(10_000_000, 22, cores=4, used=1, options=save, listing="--near=1000000")
    check_peak(30_000_000, 20, cores=4, used=1, options=beyond, listing="--near=1000000")
    check_peak(30_000_000, 20, cores=4, used=1, options=beyond)


def check_lists_of_many_lengths():
    """The plan has to cover what the machine hands over, which may be more than was asked for.

    In this range, each core's longest list grows by more than a huge page, so it ends in every part
    of one. Many cores multiply any error in one core's share.
    """
    for limit in range(11_000_000, 18_000_000, 700_000):
        check_peak(limit, 1024, cores=16, used=16)


def bytes_over_plan(program, arguments, cores):
    """The table is too long for the pipe, so the child waits there while its peak is read."""
    arguments = [*arguments, "--all", "--verbose"]
    child = start(arguments, cores, stdout=subprocess.PIPE, executable=program)
    child.stdout.readline()
    status = pathlib.Path(f"/proc/{child.pid}/status").read_text()
    _, report = child.communicate()
    assert child.returncode == 0, report
    return (int(re.search(r"VmHWM:\s+(\d+)", status)[1]) << 10) - planned_bytes(report)


def check_own_memory():
    """A large plan has room to spare, which hides part of the program. A small one has little.

    A file that's written in one go is cached in large pieces, so the most of its code is in memory.
    """
    if sys.platform != "linux":
        return

    program = pathlib.Path("wilson").absolute()
    program.write_bytes(pathlib.Path(os.environ["PROGRAM"]).read_bytes())
    program.chmod(0o700)
    for cores in [1, 4, 16]:
        ceiling = OWN_BYTES + cores * OWN_BYTES_PER_CORE
        for limit in [100_000, 1_000_000]:
            for options in [[], ["--progress", "--save", f"{limit}-{cores}"]]:
                own = bytes_over_plan(program, [limit, *options], cores)
                assert own <= ceiling, (limit, cores, options, own)


skip_if_unoptimized()
run_checks(
    check_lists_of_many_lengths,
    check_whole_searches,
    check_ranges_and_saved_hunts,
    check_own_memory,
)
