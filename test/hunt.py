#!/usr/bin/env python3
"""Runs saved hunts with $PROGRAM on real cores and a real disk, and stops them partway."""
import itertools
import pathlib
import random
import re
import resource
import signal
import subprocess

from program import least_budget, rows, run, run_checks, start


def counts_in(stderr):
    return [int(done.replace(",", "")) for done in re.findall(r"^Done ([\d,]+) of", stderr, re.M)]


def carry_on(file, *search, budget="1G", cores=4):
    """Checks that an installment prints what a fresh search does, and returns its progress."""
    result = run(*search, "--save", file, "--progress", "--memory", budget, cores=cores)
    assert result.stdout == run(*search).stdout, (search, budget, cores)
    return counts_in(result.stderr)


def kill_partway(file, search, cores):
    """Returns the progress that the run reported."""
    child = start([*search, "-s", file, "-p"], cores, stdout=subprocess.DEVNULL)
    shown = "".join(child.stderr.readline() for _ in range(4))
    child.kill()
    counts = counts_in(shown + child.stderr.read())
    child.wait()
    return counts


def check_kills():
    search, done = [150_000, "--all"], 0
    for cores in [4, 1, 3, 2]:
        counts = kill_partway("killed", search, cores)
        assert counts[0] >= done, (done, counts)
        done = counts[-1]

    assert carry_on("killed", *search)[0] >= done


def check_kills_with_other_options():
    """Each run lists less than the last, so it starts from the work of them all."""
    searches = [[150_000, *options] for options in (["--all"], ["-n", 5000], ["-n", 100], [])]
    done = [0]
    for search in searches:
        counts = kill_partway("changed", search, cores=4)
        assert counts[0] >= done[-1], (done, counts)
        done.append(counts[-1])

    for search, count in reversed(list(zip(searches, done[1:]))):
        assert carry_on("changed", *search)[0] >= count, search
    for search in searches:
        assert carry_on("changed", *search) == [13_848], search


def check_file_in_use():
    child = start([30_000_000, "-s", "busy", "-p"], 1, stdout=subprocess.DEVNULL)
    try:
        child.stderr.readline()
        child.send_signal(signal.SIGSTOP)
        refusal = run(100, "-s", "busy", exit_code=3)
        assert (refusal.stdout, refusal.stderr) == ("", "wilson: busy: another run is using it\n")
    finally:
        child.kill()
        child.wait()

    carry_on("busy", 100)


def check_changed_file():
    """FILE changes while the one core is searching a piece."""
    search, file = [210_000, "--from", 200_000], pathlib.Path("changing")
    carry_on("backup", 201_000, "--from", 200_000)
    backup = pathlib.Path("backup").read_bytes()
    for contents, done in [(b"", 0), (backup, 77), (None, 0)]:
        file.write_bytes(backup)
        carry_on(file, 202_000, "--from", 200_000)
        child = start([20_000_000, "-f", 19_900_000, "-s", file, "-p"], 1, stdout=subprocess.PIPE)
        child.stderr.readline()
        if contents is None:
            file.unlink()
        else:
            file.write_bytes(contents)

        stdout, stderr = child.communicate()
        assert (child.returncode, stdout) == (3, ""), (contents, child.returncode)
        assert re.fullmatch(r"(Done .*\n)*wilson: changing: .*\n", stderr), stderr
        assert (file.read_bytes() if file.exists() else None) == contents
        assert carry_on(file, *search)[0] == done


def run_in_shell(command):
    return subprocess.run(f'"$PROGRAM" {command}', shell=True, capture_output=True, text=True)


def check_output_sent_to_file():
    message = "wilson: ruined: it was cut short or written over during this run\n"
    result = run_in_shell("600 --save ruined > ruined")
    assert (result.returncode, result.stderr) == (3, message), result

    result = run_in_shell("600 --save ruined --progress 2> ruined")
    assert result.returncode == 3 and message in pathlib.Path("ruined").read_text(), result


def check_every_redirection():
    """A run either leaves all its work, or says that it hasn't. Adding to FILE does no harm."""
    file, harmless = pathlib.Path("sent"), ["", ">> sent", "2>> sent", ">> sent 2>&1"]
    harmful = ["> sent", "2> sent", "> sent 2>&1", "1<> sent", "2<> sent", "> ./sent 2>> sent"]
    searches = [[28, "--from", 24], [600], [8000, "--from", 2000, "--all"]]
    for redirection, search, option, saved in itertools.product(
        harmless + harmful, searches, ["", "--progress", "--verbose"], [None, 2500]
    ):
        file.unlink(missing_ok=True)
        if saved:
            run(saved, "--save", file)

        result = run_in_shell(f"{' '.join(map(str, search))} --save sent {option} {redirection}")
        if result.returncode == 0:
            assert len(carry_on(file, *search)) == 1, result
        else:
            assert result.returncode == 3 and redirection in harmful, result
            assert (result.stderr + file.read_text()).count("wilson: sent: ") == 1, result


def check_failed_writes():
    search = [20_000, "--all"]
    for size in [0, 10, 60, 500, 10_000]:
        file = f"full{size}"
        child = start(
            [*search, "-s", file, "-p"],
            4,
            stdout=subprocess.PIPE,
            preexec_fn=lambda: resource.setrlimit(resource.RLIMIT_FSIZE, (size, size)),
        )
        stdout, stderr = child.communicate()
        assert child.returncode == 3 and stdout == "" and f"wilson: {file}: " in stderr, stderr
        assert carry_on(file, *search)[0] >= max(counts_in(stderr), default=0)


def check_installments():
    """Each has its own range, budget and cores, and lists just the whole search's rows."""
    dice, done = random.Random(1), set()
    whole = rows(run(60_000, "--all").stdout)
    for _ in range(25):
        low = dice.randrange(50_000)
        high = low + dice.randrange(10 ** dice.randint(1, 4))
        search = [high, "--from", low, "--all"]
        wanted = [row for row in whole if low <= row.prime <= high]
        assert rows(run(*search).stdout) == wanted

        budget = dice.choice([least_budget(*search, "--save", "pieces"), "1G"])
        counts = carry_on("pieces", *search, budget=budget, cores=dice.randint(1, 6))
        primes = {row.prime for row in wanted}
        assert (counts[0], counts[-1]) == (len(primes & done), len(primes)), (search, counts)
        done |= primes

    assert carry_on("pieces", 60_000, "--all")[0] == len(done)


run_checks(
    check_kills,
    check_kills_with_other_options,
    check_file_in_use,
    check_changed_file,
    check_output_sent_to_file,
    check_every_redirection,
    check_failed_writes,
    check_installments,
)
