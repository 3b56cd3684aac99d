#!/usr/bin/env python3
"""Packs shows of color props with the built program, $PROGRAM, and checks their sizes and times."""
import math
import os
import random
import subprocess
from pathlib import Path

from timing import is_within, timed


def optimized_program():
    """Returns $PROGRAM, or makes an optimized build if that's a development build.

    Without --thorough, `stet test --scripts` gives a development build, whose loops for props are
    several times slower than a release's. Only an optimized build has a .needs file beside it.
    """
    given = os.environ["PROGRAM"]
    if Path(f"{given}.needs").exists():
        return given

    source = Path(__file__).resolve().parent.parent / "src" / "main.stet"
    subprocess.run(["stet", "build", source, "-o", "optimized"], check=True)
    return "./optimized"


PROGRAM = optimized_program()
TICKS, BULBS = 400, 600
rng = random.Random(1)
pictures = [rng.randbytes(BULBS) for _ in range(40)]


def dimmed(picture, level):
    """A float is sometimes a hair too low, as a sequencer's may be."""
    return picture.translate(bytes(int(value * level) for value in range(256)))


def mirrored(pixels):
    out = bytearray(len(pixels))
    for channel in range(3):
        out[channel::3] = pixels[channel::3][::-1]
    return [pixels, bytes(out)]


def chased(picture, tick):
    return picture[-3 * tick % len(picture) :] + picture[: -3 * tick % len(picture)]


def up_and_down(tick):
    return min(tick, 400 - tick) / 200


def check(name, props_at, max_size=None, ticks=TICKS):
    """`props_at` gives each prop's bulbs at a tick."""
    frames = [props_at(tick) for tick in range(ticks)]
    show = b"".join(b"".join(frame) for frame in frames)
    bulbs, size = len(show) // ticks, len(frames[0][0])
    props = [f"--prop={first}-{first + size - 1}" for first in range(0, bulbs, size)]
    pack = [PROGRAM, "pack", "-", "-", "--bulbs", str(bulbs)]
    plain, plain_time, _ = timed(pack, show)
    packed, time, _ = timed(pack + props, show)
    print(f"{name}: {len(plain)} bytes in {plain_time:.2f} s, {len(packed)} in {time:.2f} s")
    assert subprocess.check_output([PROGRAM, "play", "-", "-"], input=packed) == show
    assert len(packed) <= len(plain) and (max_size is None or len(packed) <= max_size)
    assert is_within(time, 4 * plain_time)


first = pictures[0]
check("mirror", lambda tick: mirrored(rng.randbytes(BULBS)), 245_000)
check("dim", lambda tick: [dimmed(first, up_and_down(tick))], 10_000)
check("dimmed chase", lambda tick: [dimmed(chased(first, tick), up_and_down(tick))], 10_000)
cane = b"".join(random.Random(1).choices([b"\xff\0\0", b"\xff\xff\xff"], k=200))
check("dimmed candy cane", lambda tick: [dimmed(chased(cane, tick), up_and_down(tick))], 10_000)
check("mirrored dim", lambda tick: mirrored(dimmed(first, up_and_down(tick))), 10_000)
check(
    "eight dims",
    lambda tick: [dimmed(pictures[n], math.cos(tick / (9 + 7 * n)) ** 2) for n in range(8)],
    80_000,
)

# Props are no help with these, which are among the quickest to pack without them.
fades = [bytes(value // 5 + abs(tick - 200) for value in range(256)) for tick in range(TICKS)]
check("noise", lambda tick: [rng.randbytes(BULBS) for _ in pictures])
check("fade", lambda tick: [picture.translate(fades[tick]) for picture in pictures])
check("chases", lambda tick: [chased(picture, tick) for picture in pictures])
