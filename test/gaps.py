#!/usr/bin/env python3
"""Times $PROGRAM on saved hunts that have gaps."""
import itertools
import pathlib

from program import rows, run, run_checks, skip_if_unoptimized, timed


def crc64(crc, text):
    """This is kept apart from the program's own, so that it checks that one."""
    crc ^= 2**64 - 1
    for byte in text.encode():
        crc ^= byte
        for _ in range(8):
            crc = (crc >> 1) ^ (0xC96C5795D7870F42 if crc & 1 else 0)
    return crc ^ (2**64 - 1)


def write_hunt(file, primes, is_saved):
    """Saves each run of the chosen primes, for --near 0. None of them is a Wilson prime."""
    heading = "%wilson-hunt 1 --near 0 12f1a5e2ef88c3f5\n"
    lines = [heading]
    for saved, indexes in itertools.groupby(range(len(primes)), is_saved):
        if saved:
            first, *rest = indexes
            text = f"{primes[first]} {primes[max([first, *rest])]}"
            lines.append(f"{text} {crc64(crc64(0, heading), text):016x}\n")
    pathlib.Path(file).write_text("".join(lines))


def check_gaps(low, high, patterns):
    """Each pattern says which primes are saved, and the most of a fresh search's time it takes."""
    search = [high, "--from", low, "--near", 0]
    primes = [row.prime for row in rows(run(*search, "--all").stdout)]
    fresh, fresh_seconds = timed(run, *search, cores=4)
    for name, (is_saved, most) in patterns.items():
        write_hunt("gaps", primes, is_saved)
        saved, seconds = timed(run, *search, "--save", "gaps", "--progress", cores=4)
        done = sum(map(is_saved, range(len(primes))))
        assert saved.stderr.startswith(f"Done {done:,} of") and saved.stdout == fresh.stdout, name
        assert seconds < most * fresh_seconds, (name, seconds, fresh_seconds)


def check_many_small_ranges():
    search = [30_000_000, "--from", 29_900_000]
    for low in range(29_900_000, 30_000_000, 1000):
        run(low + 100, "--from", low, "--save", "ranges")

    fresh, fresh_seconds = timed(run, *search, cores=4)
    saved, seconds = timed(run, *search, "--save", "ranges", cores=4)
    assert saved.stdout == fresh.stdout and seconds < 2 * fresh_seconds, (seconds, fresh_seconds)


def check_small_blocks():
    """These have a few hundred primes."""
    check_gaps(19_900_000, 20_000_000, {
        "every other prime": (lambda at: at % 2 == 0, 2),
        "a lone prime left in each block": (lambda at: at % 500 != 250, 2),
    })


def check_large_blocks():
    """These have about 18,000 primes."""
    check_gaps(16_000_000, 20_000_000, {
        "short gaps": (lambda at: at % 300 > 10, 2),
        "long gaps": (lambda at: at % 2000 > 1000, 2),
        "two gaps, far apart in one block": (lambda at: at not in (100, 15_000), 0.2),
    })


skip_if_unoptimized()
run_checks(check_many_small_ranges, check_small_blocks, check_large_blocks)
