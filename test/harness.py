"""How the scripts in this folder make a hub's timetable, and run the built program, $PROGRAM.

An airline is a folder that has a timetable.csv and a rules.txt. This file knows nothing of the
rules, so the scripts' own searches stay independent of each other.
"""
import hashlib
import os
import pathlib
import resource
import subprocess
import sys

# The hub's month has this many trips, without deadheads and with them.
MONTH_TRIPS = 392_025_340
MONTH_TRIPS_WITH_DEADHEADS = 26_936_406_841


def make_hub(folder, outstations=116, days=30, deadheads=False):
    """The defaults give the month."""
    make_load = pathlib.Path(__file__).parent / "../bench/make_load.py"
    words = [*["--deadheads"] * deadheads, folder, str(outstations), str(days)]
    subprocess.run([sys.executable, make_load, *words], check=True)


def start(command, folder, *words, cores=None, cpu_seconds=None, stdout=subprocess.PIPE):
    """`cores` starts that many threads, even on a machine that has fewer."""
    def limit_cpu():
        if cpu_seconds:
            resource.setrlimit(resource.RLIMIT_CPU, (cpu_seconds, cpu_seconds))

    arguments = [command, f"{folder}/timetable.csv", f"{folder}/rules.txt", *map(str, words)]
    environment = {**os.environ, "STET_CORES": str(cores)} if cores else None
    return subprocess.Popen([os.environ["PROGRAM"], *arguments], stdout=stdout, env=environment,
                            preexec_fn=limit_cpu)


def run(*arguments, timeout=None, **options):
    """Returns the output of a command that has to succeed."""
    with start(*arguments, **options) as process:
        try:
            output, _ = process.communicate(timeout=timeout)
        finally:
            process.kill()
    assert process.returncode == 0, (arguments, process.returncode)
    return output.decode()


def digest(*arguments, **options):
    """Returns the SHA-256 of that output, which may be too long to hold."""
    hashed = hashlib.sha256()
    with start(*arguments, **options) as process:
        while chunk := process.stdout.read(1 << 20):
            hashed.update(chunk)
    assert process.returncode == 0, (arguments, process.returncode)
    return hashed.hexdigest()


def first_lines(count, *arguments, **options):
    """Reads the start of a long listing and goes away, as head does."""
    with start(*arguments, **options) as process:
        lines = [process.stdout.readline().decode().rstrip("\n") for _ in range(count)]
    assert process.returncode == 141, (arguments, process.returncode)
    return lines
