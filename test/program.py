"""How the scripts run the built program, $PROGRAM."""
import os
import re
import resource
import select
import subprocess
import sys

# The program's own code and stacks aren't part of the budget.
STACK_BYTES = 768 << 10

# However much the code takes, a large search goes no further over its plan than this. The most that
# was measured is 1923K. README.md states it.
MAX_OVER_PLAN_BYTES = 2304 << 10


def start(arguments, cores, **streams):
    environment = dict(os.environ, STET_CORES=str(cores)) if cores else None
    command = [os.environ["PROGRAM"], *map(str, arguments)]
    return subprocess.Popen(command, text=True, env=environment, stderr=subprocess.PIPE, **streams)


def run(*arguments, exit_code=0, cores=None):
    child = start(arguments, cores, stdout=subprocess.PIPE)
    stdout, stderr = child.communicate()
    assert child.returncode == exit_code, (arguments, child.returncode, stderr)
    return subprocess.CompletedProcess(arguments, exit_code, stdout, stderr)


def least_budget(*arguments):
    refusal = run(*arguments, "--memory", 0, exit_code=1)
    assert refusal.stdout == ""
    return re.search(r"needs --memory (\w+)", refusal.stderr)[1]


def planned_bytes(report):
    return int(re.search(r"Took up to ([\d,]+) bytes", report)[1].replace(",", ""))


def watch_code_bytes(child):
    """Waits for the child's report, and returns the most of its code that was in memory.

    That's from 2M to 3M, depending on how the system happens to have cached the program's file.
    """
    if sys.platform != "linux":
        return os.path.getsize(os.environ["PROGRAM"])

    kilobytes = [0]
    while not select.select([child.stderr], [], [], 0.02)[0]:
        with open(f"/proc/{child.pid}/status") as status:
            kilobytes += map(int, re.findall(r"RssFile:\s+(\d+)", status.read()))
    return max(kilobytes) << 10


def check_peak(limit, megabytes, cores, used, options=(), listing="--all"):
    """A child's peak starts at the script's own, so this has to run before the script grows."""
    arguments = [limit, listing, "--verbose", "--memory", f"{megabytes}M", *options]
    child = start(arguments, cores, stdout=subprocess.DEVNULL)
    own = min(watch_code_bytes(child) + STACK_BYTES, MAX_OVER_PLAN_BYTES)
    report = child.stderr.read()
    _, status, usage = os.wait4(child.pid, 0)
    assert status == 0 and f"on {used} core" in report, report

    planned = planned_bytes(report)
    peak = usage.ru_maxrss * (1 if sys.platform == "darwin" else 1024)
    assert planned <= megabytes << 20 and peak <= planned + own, (limit, report, peak, own)


def skip(reason):
    with open(os.environ["SKIP_FILE"], "w") as file:
        file.write(reason)
    sys.exit()


def skip_if_unoptimized():
    """Without --thorough, stet gives scripts a build that's too slow for a large search.

    That one takes about 10 seconds of processor time to reach a million, and the other takes 0.2.
    Time alone would also skip a program that had become slow. So a build that has a .needs file
    beside it, as only an optimized one does, is never skipped.
    """
    if os.path.exists(os.environ["PROGRAM"] + ".needs"):
        return

    start([1_000_000], None, stdout=subprocess.DEVNULL).communicate()
    if resource.getrusage(resource.RUSAGE_CHILDREN).ru_utime > 3:
        skip("it needs the optimized build of `stet test --thorough --scripts`")
