#!/usr/bin/env python3
"""Runs $PROGRAM with other options on a long hunt, which has to be quick as well as right."""
import pathlib

from program import row_lines, rows, run, run_checks, skip_if_unoptimized, timed

# The first build that saved hunts made this one, with `100000000 --near 100`.
SAVED = pathlib.Path(__file__).with_name("hundred_million.hunt").read_bytes()


def check_listing_no_more():
    file = pathlib.Path("hunt")
    file.write_bytes(SAVED)
    tables = {}
    for near, misses in [(10, 48), (100, 322)]:
        result, seconds = timed(run, 10**8, "--near", near, "--save", file, "--progress", cores=1)
        assert seconds < 1 and result.stderr == "Done 5,761,455 of 5,761,455 primes.\n", seconds
        assert result.stdout.endswith(f": 3 Wilson primes and {misses} near misses.\n")
        tables[near] = result.stdout

    wider = zip(row_lines(tables[100]), rows(tables[100]))
    assert row_lines(tables[10]) == [line for line, row in wider if abs(row.quotient) <= 10]
    assert file.read_bytes() == SAVED


skip_if_unoptimized()
run_checks(check_listing_no_more)
