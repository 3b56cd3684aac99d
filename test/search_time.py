#!/usr/bin/env python3
"""Packs shows that tempt the search to go over the same ground again, with the built $PROGRAM.

Each takes a few seconds at most, and would take minutes if the time were quadratic.
"""
import os
import random
import resource
import subprocess

PROGRAM = os.environ["PROGRAM"]
rng = random.Random(1)


def twinkling_fade():
    """Every tenth bulb twinkles over a fade."""
    for tick in range(25):
        frame = bytearray([tick]) * 40_000
        frame[::10] = rng.randbytes(4000)
        yield frame


def slow_fade():
    """A fade takes a step every 40 ticks for a long time, and one bulb drops out of it."""
    for step in range(7500):
        frame = bytes((7 * bulb + (step if bulb != 12 else 1)) % 256 for bulb in range(24))
        yield from [frame] * 40


def many_houses():
    """On a very long string, each house fades around one bulb that drops out."""
    frame = bytearray(rng.randbytes(5_000_000))
    brighter = bytes([*range(1, 256), 255])
    for tick in range(6):
        yield bytes(frame)
        for bulb in range(16):
            if bulb != 8 or tick == 0:
                frame[bulb::20] = frame[bulb::20].translate(brighter)


def limit_time():
    """The limit is on the processor's time, so a busy machine doesn't matter."""
    resource.setrlimit(resource.RLIMIT_CPU, (40, 40))


for draw, max_effects in [(twinkling_fade, 65535), (slow_fade, 32), (many_houses, 32)]:
    frames = list(draw())
    show = b"".join(frames)
    options = f"--bulbs {len(frames[0])} --cue-every {len(frames)} --max-effects {max_effects}"
    pack = subprocess.run(
        [PROGRAM, "pack", "-", "-", *options.split()],
        input=show,
        stdout=subprocess.PIPE,
        preexec_fn=limit_time,
    )
    assert pack.returncode == 0, f"{draw.__name__} ended with {pack.returncode}"
    assert subprocess.check_output([PROGRAM, "play", "-", "-"], input=pack.stdout) == show
