#!/usr/bin/env python3
"""Runs $PROGRAM as a processor without AVX2 would, by hiding that from its check at startup."""
import os
import pathlib
import platform
import random
import shutil
import subprocess

from program import least_budget, run, run_checks, skip, skip_if_unoptimized, timed

HIDE_AVX2 = ["break find_level", "run {} > table", "finish", "set $rax &= 15"]


def run_without_avx2(*arguments, cores=4):
    """Returns the table. The run is stopped if it works out even one mul_add in software."""
    steps = [*HIDE_AVX2, "break multiply_add_f64", "continue", "backtrace 3"]
    words = " ".join(map(str, arguments))
    command = ["gdb", "-q", "-nx", "-batch", *(f"-ex={step.format(words)}" for step in steps)]
    environment = dict(os.environ, STET_CORES=str(cores))
    gdb = subprocess.run(
        [*command, os.environ["PROGRAM"]], env=environment, capture_output=True, text=True
    )
    assert "in find_level" in gdb.stdout and "Breakpoint 2 at" in gdb.stdout, gdb
    assert "exited normally" in gdb.stdout, (arguments, gdb.stdout)
    return pathlib.Path("table").read_text()


def check_searches_of_every_kind():
    """Each prints what it does with AVX2, in the same least budget, and they can share a hunt."""
    dice = random.Random(1)
    for bits in range(2, 28):
        high = dice.randrange(1 << (bits - 1), 1 << bits)
        low = max(0, high - dice.randrange(10 ** dice.randint(3, 6 if bits < 23 else 3)))
        search = [high, "--from", low, "--all"]
        expected = run(*search).stdout
        save = ["--save", f"hunt{bits}"]
        budget = dice.choice([least_budget(*search, *save), "1G"]) if bits < 25 else "1G"
        run(dice.randint(low, high), "--from", low, "--all", *save)
        assert run_without_avx2(*search, *save, "--memory", budget) == expected, search

        again = run(*search, *save, "--progress")
        assert again.stdout == expected and len(again.stderr.splitlines()) == 1, search


def check_speed():
    """These are the seconds of processor time that the build from before the tuning took."""
    for limit, seconds in [(1_000_000, 5), (3_000_000, 21)]:
        expected = run(limit, "--all").stdout
        table, taken = timed(run_without_avx2, limit, "--all")
        assert table == expected, limit

        # The other scripts run meanwhile, and this machine may be a slower one.
        assert taken < 2 * seconds, (limit, taken)


skip_if_unoptimized()
if platform.machine() != "x86_64" or not shutil.which("gdb"):
    skip("it needs gdb, on x86-64")
run_checks(check_searches_of_every_kind, check_speed)
