#!/usr/bin/env python3
"""Checks that a limit that's never reached costs the built program, $PROGRAM, next to no time."""
import os
import random
import resource
import subprocess

PROGRAM = os.environ["PROGRAM"]


def timed(command, given):
    """Returns the output, and the processor's time, on which a busy machine has little effect."""
    before = resource.getrusage(resource.RUSAGE_CHILDREN)
    output = subprocess.check_output([PROGRAM, *command.split()], input=given)
    after = resource.getrusage(resource.RUSAGE_CHILDREN)
    return output, after.ru_utime + after.ru_stime - before.ru_utime - before.ru_stime


def times(show, options):
    packed, pack = timed(f"pack - - {options}", show)
    played, play = timed("play - -", packed)
    assert played == show
    return {"pack": pack, "play": play, "info": timed("info -", packed)[1]}


def check(show, options):
    usual, high = times(show, options), times(show, f"{options} --max-effects 65535")

    # The tenth of a second is for the clock's coarseness.
    assert all(high[name] <= 2 * usual[name] + 0.1 for name in usual), (options, usual, high)


# On several cores, the processor's time for the same pack varies by a factor of two.
if hasattr(os, "sched_setaffinity"):
    os.sched_setaffinity(0, [min(os.sched_getaffinity(0))])

# Strings of any length, with cue points close together. Each has a pattern that slides, and dims.
rng = random.Random(1)
for bulbs in [3, 30, 300, 3000, 30_000]:
    for props in ["", f"--prop 0-{bulbs - 1}"]:
        pattern, cue_every = rng.randbytes(min(bulbs, 30)).ljust(bulbs + 4, b"\0"), rng.randint(1, 4)
        levels = rng.choice([[4, 4, 4, 4], [4, 3, 2, 1]])[:cue_every]
        clip = bytes(
            value * level // 4 for at, level in enumerate(levels) for value in pattern[at:][:bulbs]
        )
        clips = min(10_000, 100_000_000 // len(clip))
        check(clip * clips, f"--bulbs {bulbs} --cue-every {cue_every} {props}")

check(bytes(576_000 * 100), "--bulbs 100 --cue-every 1")
