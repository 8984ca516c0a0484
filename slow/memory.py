#!/usr/bin/env python3
"""Checks that the built program's memory stops growing as it lists trips. It needs Linux.

    stet build -o tmp/trips && python3 slow/memory.py tmp/trips

Each listing is far too long to finish. Its peak memory is read after a warm-up, and again once it
has printed 50 GB, or has waited for a reader that's slow and then stalled.
"""
import contextlib
import os
import pathlib
import subprocess
import sys
import tempfile
import time

MAKE_LOAD = pathlib.Path(__file__).parent / "../bench/make_load.py"
MB, GB = 1 << 20, 1 << 30

# Threads need a few more buffers now and then, up to four each.
ALLOWED_GROWTH = {1: 1 * MB, 4: 12 * MB}

CASES = {
    "one long duty": ("shuttle.csv", "bases = A\nmin_rest = 10h\n"),
    "a rest at every stop": ("shuttle.csv", "bases = A\nmin_rest = 0m\nat_base = rest\n"),
    "a hub with no max_trip": ("timetable.csv", "bases = MEM\nmin_rest = 10h\nmax_rest = 30h\n"
                               "max_duty = 12h\nmax_connection = 5h\nmax_duties = 6\n"),
    "a hub with deadheads": ("rides/timetable.csv", "bases = MEM\nmin_rest = 10h\nmax_rest = 30h\n"
                             "max_duty = 12h\nmax_connection = 5h\nmax_duties = 4\n"
                             "max_trip = 4d\nmax_deadheads = 2\n"),
}


def write_timetables(folder):
    def stamp(minutes):
        return f"2027-01-04T{minutes // 60:02}:{minutes % 60:02}:00Z"

    subprocess.run([sys.executable, MAKE_LOAD, folder], check=True)
    subprocess.run([sys.executable, MAKE_LOAD, "--deadheads", folder / "rides"], check=True)
    (folder / "shuttle.csv").write_text("flight,from,to,departs,arrives\n" + "".join(
        f"S{n},{'AB'[n % 2]},{'BA'[n % 2]},{stamp(n)},{stamp(n + 1)}\n" for n in range(120)))


def number_in(process, file, name):
    assert process.poll() is None, "the listing ended"
    lines = pathlib.Path(f"/proc/{process.pid}/{file}").read_text().splitlines()
    return next(int(line.split()[1]) for line in lines if line.startswith(name))


def peak_memory(process):
    return 1024 * number_in(process, "status", "VmHWM:")


@contextlib.contextmanager
def listing(arguments, threads, stdout):
    environment = {**os.environ, "STET_CORES": str(threads)}
    with subprocess.Popen(arguments, stdout=stdout, env=environment) as process:
        try:
            yield process
        finally:
            process.kill()


def confine(process, cores):
    for thread in os.listdir(f"/proc/{process.pid}/task"):
        os.sched_setaffinity(int(thread), cores)


def peaks_with_no_reader(arguments, threads):
    deadline = time.monotonic() + 300
    every_core = os.sched_getaffinity(0)
    with listing(arguments, threads, subprocess.DEVNULL) as process:
        # Buffers are only made when a thread falls behind. So the warm-up's threads share a core.
        for size, cores in [(5 * GB, {min(every_core)}), (50 * GB, every_core)]:
            while number_in(process, "io", "wchar:") < size:
                assert time.monotonic() < deadline, "the listing is too slow"
                time.sleep(0.01)
                confine(process, cores)
            yield peak_memory(process)


def peaks_with_a_slow_reader(arguments, threads):
    with listing(arguments, threads, subprocess.PIPE) as process:
        for _ in range(1000):
            process.stdout.read(MB)
        yield peak_memory(process)

        for _ in range(200):
            process.stdout.read(MB // 4)
            time.sleep(0.01)
        time.sleep(2)
        yield peak_memory(process)


def main(program):
    with tempfile.TemporaryDirectory() as name:
        folder = pathlib.Path(name)
        write_timetables(folder)
        for case, (timetable, rules) in CASES.items():
            (folder / "rules.txt").write_text(rules)
            arguments = [program, "list", folder / timetable, folder / "rules.txt"]
            for threads, allowed in ALLOWED_GROWTH.items():
                for peaks in [peaks_with_no_reader, peaks_with_a_slow_reader]:
                    early, late = peaks(arguments, threads)
                    print(f"{case}, on {threads}, {peaks.__name__}:",
                          f"{early / MB:.1f} MB, then {late / MB:.1f} MB", flush=True)
                    assert late - early <= allowed


if __name__ == "__main__":
    main(sys.argv[1])
