#!/usr/bin/env python3
"""Runs $PROGRAM on narrow ranges, far above where a whole search would be quick."""
from program import rows, run, run_checks, skip_if_unoptimized

# These were multiplied out slowly beforehand, in C.
NEAR_A_BILLION = {
    999900017: 811421284553441156, 999930619: 866546418971301354,
    999963743: 400833958436225555, 999999937: 704850906594390086,
}


def check_near_a_billion():
    table = run(10**9, "--from", 999_900_000, "--all", "--memory", "128M").stdout
    assert table.splitlines()[-1].startswith(
        "Tested 4,832 primes from 999,900,000 to 1,000,000,000:"
    )
    assert NEAR_A_BILLION.items() <= {row.prime: row.residue for row in rows(table)}.items()


def check_a_few_primes():
    assert run(33_554_470, "--from", 33_554_380, "--all").stdout == (
        "   prime           residue   quotient\n"
        "33554383   553578533014849   16497950\n"
        "33554393    43364925762160    1292377\n"
        "33554467   628139454467664  -14834472\n"
        "Tested 3 primes from 33,554,380 to 33,554,470: 0 Wilson primes and 0 near misses.\n"
    )

    assert run(40_000_040, "--from", 40_000_000, "--all", "--memory", "16M").stdout == (
        "   prime           residue   quotient\n"
        "40000003  1303764217782308   -7405900\n"
        "40000021  1489098581776344   -2772576\n"
        "40000033   606638380476250   15165947\n"
        "Tested 3 primes from 40,000,000 to 40,000,040: 0 Wilson primes and 0 near misses.\n"
    )


skip_if_unoptimized()
run_checks(check_near_a_billion, check_a_few_primes)
