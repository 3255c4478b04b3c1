#!/usr/bin/env python3
"""Runs $PROGRAM as a processor without AVX2 would, by hiding that from its check at startup."""
import os
import pathlib
import platform
import resource
import shutil
import subprocess

from program import run, skip, skip_if_unoptimized

HIDE_AVX2 = ["break find_level", "run {} > table", "finish", "set $rax &= 15"]


def run_without_avx2(*arguments, cores=4):
    """Returns the table."""
    steps = [*HIDE_AVX2, "continue"]
    words = " ".join(map(str, arguments))
    command = ["gdb", "-q", "-nx", "-batch", *(f"-ex={step.format(words)}" for step in steps)]
    environment = dict(os.environ, STET_CORES=str(cores))
    gdb = subprocess.run(
        [*command, os.environ["PROGRAM"]], env=environment, capture_output=True, text=True
    )
    assert "in find_level" in gdb.stdout and "exited normally" in gdb.stdout, (arguments, gdb)
    return pathlib.Path("table").read_text()


def check_speed():
    """These are the seconds of processor time that the build from before the tuning took."""
    for limit, seconds in [(1_000_000, 5), (3_000_000, 21)]:
        expected = run(limit, "--all").stdout
        before = resource.getrusage(resource.RUSAGE_CHILDREN).ru_utime
        assert run_without_avx2(limit, "--all") == expected, limit
        taken = resource.getrusage(resource.RUSAGE_CHILDREN).ru_utime - before

        # The other scripts run meanwhile, and this machine may be a slower one.
        assert taken < 2 * seconds, (limit, taken)


skip_if_unoptimized()
if platform.machine() != "x86_64" or not shutil.which("gdb"):
    skip("it needs gdb, on x86-64")
check_speed()
