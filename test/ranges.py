#!/usr/bin/env python3
"""Runs $PROGRAM on high ranges and large saved hunts, and checks that it keeps to its budget."""
import os
import pathlib
import resource
import tempfile

from program import check_peak, run, skip_if_unoptimized

# These were multiplied out slowly beforehand, in C.
NEAR_A_BILLION = {
    999900017: 811421284553441156, 999930619: 866546418971301354,
    999963743: 400833958436225555, 999999937: 704850906594390086,
}


def check_peak_memory():
    check_peak(16_000_000, 18, cores=4, used=1, options=["--from", 11_500_000])

    with tempfile.NamedTemporaryFile() as file:
        save = ["--save", file.name]
        check_peak(10_000_000, 22, cores=4, used=1, options=save)
        check_peak(25_000_000, 256, cores=4, used=4, options=save)

        # By now the file is larger than these whole budgets.
        assert os.path.getsize(file.name) > 22 << 20
        check_peak(10_000_000, 22, cores=4, used=1, options=save)
        check_peak(26_000_000, 20, cores=4, used=1, options=["--from", 21_500_000, *save])

        # Other options read the same file, and then a run that lists more does their work again.
        beyond = ["--from", 25_500_000, *save]
        check_peak(10_000_000, 22, cores=4, used=1, options=save, listing="--near=1000000")
        check_peak(30_000_000, 20, cores=4, used=1, options=beyond, listing="--near=1000000")
        check_peak(30_000_000, 20, cores=4, used=1, options=beyond)


def check_other_options_on_a_long_hunt():
    """The first build that saved hunts made this one, with `100000000 --near 100`."""
    saved = pathlib.Path(__file__).with_name("hundred_million.hunt").read_bytes()
    with tempfile.TemporaryDirectory() as folder:
        file = pathlib.Path(folder, "hunt")
        file.write_bytes(saved)
        tables = {}
        for near, misses in [(10, 48), (100, 322)]:
            before = resource.getrusage(resource.RUSAGE_CHILDREN).ru_utime
            result = run(10**8, "--near", near, "--save", file, "--progress", cores=1)
            assert resource.getrusage(resource.RUSAGE_CHILDREN).ru_utime - before < 1
            assert result.stderr == "Done 5,761,455 of 5,761,455 primes.\n"
            assert result.stdout.endswith(f": 3 Wilson primes and {misses} near misses.\n")
            tables[near] = result.stdout.splitlines()[1:-1]

        assert tables[10] == [row for row in tables[100] if abs(int(row.split()[2])) <= 10]
        assert file.read_bytes() == saved


def check_narrow_range():
    lines = run(10**9, "--from", 999_900_000, "--all", "--memory", "128M").stdout.splitlines()
    assert lines[-1].startswith("Tested 4,832 primes from 999,900,000 to 1,000,000,000:")
    residues = {int(row[0]): int(row[1]) for row in map(str.split, lines[1:-1])}
    assert NEAR_A_BILLION.items() <= residues.items()

    assert run(33_554_470, "--from", 33_554_380, "--all").stdout == (
        "   prime           residue   quotient\n"
        "33554383   553578533014849   16497950\n"
        "33554393    43364925762160    1292377\n"
        "33554467   628139454467664  -14834472\n"
        "Tested 3 primes from 33,554,380 to 33,554,470: 0 Wilson primes and 0 near misses.\n"
    )

    assert run(40_000_040, "--from", 40_000_000, "--all", "--memory", "16M").stdout == (
        "   prime           residue   quotient\n"
        "40000003  1303764217782308   -7405900\n"
        "40000021  1489098581776344   -2772576\n"
        "40000033   606638380476250   15165947\n"
        "Tested 3 primes from 40,000,000 to 40,000,040: 0 Wilson primes and 0 near misses.\n"
    )


skip_if_unoptimized()
check_peak_memory()
check_other_options_on_a_long_hunt()
check_narrow_range()
