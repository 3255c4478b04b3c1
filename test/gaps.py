#!/usr/bin/env python3
"""Times $PROGRAM on saved hunts that have gaps, in processor time, since other scripts run too."""
import resource

from program import run, skip_if_unoptimized


def timed(*arguments):
    before = resource.getrusage(resource.RUSAGE_CHILDREN).ru_utime
    result = run(*arguments, cores=4)
    return result, resource.getrusage(resource.RUSAGE_CHILDREN).ru_utime - before


def check_many_small_ranges():
    search = [30_000_000, "--from", 29_900_000]
    for low in range(29_900_000, 30_000_000, 1000):
        run(low + 100, "--from", low, "--save", "ranges")

    fresh, fresh_seconds = timed(*search)
    saved, seconds = timed(*search, "--save", "ranges")
    assert saved.stdout == fresh.stdout and seconds < 2 * fresh_seconds, (seconds, fresh_seconds)


skip_if_unoptimized()
check_many_small_ranges()
