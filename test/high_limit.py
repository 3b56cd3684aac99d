#!/usr/bin/env python3
"""Checks that a limit that's never reached costs the built program, $PROGRAM, next to no time."""
import os
import random

from timing import is_within, timed

PROGRAM = os.environ["PROGRAM"]


def times(show, options):
    pack = timed([PROGRAM, "pack", "-", "-", *options.split()], show)
    play = timed([PROGRAM, "play", "-", "-"], pack.output)
    info = timed([PROGRAM, "info", "-"], pack.output)
    assert play.output == show
    return {"pack": pack.total_time, "play": play.total_time, "info": info.total_time}


def check(show, options):
    usual, high = times(show, options), times(show, f"{options} --max-effects 65535")
    assert all(is_within(high[name], 2 * usual[name]) for name in usual), (options, usual, high)


# On several cores, the processor's time for the same pack varies by a factor of two.
if hasattr(os, "sched_setaffinity"):
    os.sched_setaffinity(0, [min(os.sched_getaffinity(0))])

# Strings of any length, with cue points close together. Each has a pattern that slides, and dims.
rng = random.Random(1)
for bulbs in [3, 30, 300, 3000, 30_000]:
    for props in ["", f"--prop 0-{bulbs - 1}"]:
        pattern, cue_every = rng.randbytes(min(bulbs, 30)).ljust(bulbs + 4, b"\0"), rng.randint(1, 4)
        levels = rng.choice([[4, 4, 4, 4], [4, 3, 2, 1]])[:cue_every]
        clip = bytes(
            value * level // 4 for at, level in enumerate(levels) for value in pattern[at:][:bulbs]
        )
        clips = min(10_000, 100_000_000 // len(clip))
        check(clip * clips, f"--bulbs {bulbs} --cue-every {cue_every} {props}")

check(bytes(576_000 * 100), "--bulbs 100 --cue-every 1")
