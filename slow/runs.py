#!/usr/bin/env python3
# Times 2,000 separate runs of the fill command, on typical fills. Give it optimized builds, as in
# `slow/runs.py tmp/old tmp/main`. They take turns, so that a busy machine slows them equally.
import os
import random
import sys
import time

BLENDS = [(320, 0), (360, 0), (500, 0), (300, 300), (210, 350), (180, 450), (150, 550), (100, 700)]
RUNS = 2000


def typical_fill(rng):
    oxygen, helium = rng.choice(BLENDS)
    wanted = f"o2={oxygen},he={helium},n2={1000 - oxygen - helium}"
    return (
        f"fill --mix {rng.choice(['air', wanted])} --pressure {rng.randint(0, 100)}"
        f" --target-mix {wanted} --target-pressure {rng.choice([200, 232, 300])} --rating 400"
        f" --temperature {rng.randint(5, 35)} --solver {rng.choice(['newton', 'bisection'])}"
    ).split()


def time_run(program, arguments, sink):
    quiet = [(os.POSIX_SPAWN_DUP2, sink, 1), (os.POSIX_SPAWN_DUP2, sink, 2)]
    start = time.perf_counter()
    child = os.posix_spawn(program, [program, *arguments], {}, file_actions=quiet)
    _, status, usage = os.wait4(child, 0)
    seconds = time.perf_counter() - start
    assert os.waitstatus_to_exitcode(status) in (0, 1), arguments
    return seconds, usage.ru_minflt


def main():
    programs = sys.argv[1:] or [os.environ["PROGRAM"]]
    rng = random.Random(1)
    sink = os.open(os.devnull, os.O_WRONLY)
    results = {program: [] for program in programs}
    for _ in range(RUNS):
        arguments = typical_fill(rng)
        for program in programs:
            results[program].append(time_run(program, arguments, sink))

    for program, runs in results.items():
        seconds, faults = map(sum, zip(*runs))
        print(f"{program}: {seconds:.3f} s, and {faults / RUNS:.0f} page faults a run")


main()
