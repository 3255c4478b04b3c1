"""How the scripts run the built program, $PROGRAM, and read what it prints."""
import collections
import os
import re
import resource
import subprocess
import sys
import tempfile

Row = collections.namedtuple("Row", "prime residue quotient label")
ROW = re.compile(r" *([1-9]\d*) +([1-9]\d*) +(0|-?[1-9]\d*)(?:  (Wilson prime|near miss))?")


def run_checks(*checks):
    """Gives each check an empty folder to work in, and removes it afterward."""
    os.environ["PROGRAM"] = os.path.abspath(os.environ["PROGRAM"])
    home = os.getcwd()
    for check in checks:
        with tempfile.TemporaryDirectory(dir=home) as folder:
            os.chdir(folder)
            try:
                check()
            finally:
                os.chdir(home)


def start(arguments, cores, **streams):
    environment = dict(os.environ, STET_CORES=str(cores)) if cores else None
    command = [os.environ["PROGRAM"], *map(str, arguments)]
    return subprocess.Popen(command, text=True, env=environment, stderr=subprocess.PIPE, **streams)


def run(*arguments, exit_code=0, cores=None):
    child = start(arguments, cores, stdout=subprocess.PIPE)
    stdout, stderr = child.communicate()
    assert child.returncode == exit_code, (arguments, child.returncode, stderr)
    return subprocess.CompletedProcess(arguments, exit_code, stdout, stderr)


def timed(runner, *arguments, **options):
    """Returns the runner's result, and the processor time of the programs that it ran.

    The other scripts run meanwhile, so the time on the clock would say little.
    """
    before = resource.getrusage(resource.RUSAGE_CHILDREN).ru_utime
    result = runner(*arguments, **options)
    return result, resource.getrusage(resource.RUSAGE_CHILDREN).ru_utime - before


def row_lines(table):
    """Leaves out the heading and the line that sums up."""
    return table.splitlines()[1:-1]


def rows(table):
    """A row that's neither a find nor a near miss has None for its label."""
    cells = (ROW.fullmatch(line).groups() for line in row_lines(table))
    return [Row(*map(int, numbers), label) for *numbers, label in cells]


def least_budget(*arguments):
    refusal = run(*arguments, "--memory", 0, exit_code=1)
    assert refusal.stdout == ""
    return re.search(r"needs --memory (\w+)", refusal.stderr)[1]


def skip(reason):
    with open(os.environ["SKIP_FILE"], "w") as file:
        file.write(reason)
    sys.exit()


def skip_if_unoptimized():
    """Without --thorough, stet gives scripts a build that's too slow for a large search.

    That one takes about 10 seconds of processor time to reach a million, and the other takes 0.2.
    Time alone would also skip a program that had become slow. So a build that has a .needs file
    beside it, as only an optimized one does, is never skipped.
    """
    if os.path.exists(os.environ["PROGRAM"] + ".needs"):
        return

    _, seconds = timed(run, 1_000_000)
    if seconds > 3:
        skip("it needs the optimized build of `stet test --thorough --scripts`")
