#!/usr/bin/env python3
"""Checks that a limit that's never reached costs the built program, $PROGRAM, next to no time."""
import os
import resource
import subprocess

PROGRAM = os.environ["PROGRAM"]


def timed(command, given):
    """Returns the output, and the processor's time, on which a busy machine has little effect."""
    before = resource.getrusage(resource.RUSAGE_CHILDREN)
    output = subprocess.check_output([PROGRAM, *command.split()], input=given)
    after = resource.getrusage(resource.RUSAGE_CHILDREN)
    return output, after.ru_utime + after.ru_stime - before.ru_utime - before.ru_stime


def times(show, options):
    packed, pack = timed(f"pack - - {options}", show)
    played, play = timed("play - -", packed)
    assert played == show
    return {"pack": pack, "play": play, "info": timed("info -", packed)[1]}


def check(show, options):
    usual, high = times(show, options), times(show, f"{options} --max-effects 65535")

    # The tenth of a second is for the clock's coarseness.
    assert all(high[name] <= 2 * usual[name] + 0.1 for name in usual), (options, usual, high)


check(bytes(576_000 * 100), "--bulbs 100 --cue-every 1")
