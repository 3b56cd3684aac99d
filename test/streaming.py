#!/usr/bin/env python3
"""Checks that the built program, $PROGRAM, packs and plays a long show as it arrives.

The show goes through `pack - - | play - -`, and frames have to come out while it's still going in.
Its clips are 40 MB, so each batch ends by its size, after four of them.
"""
import os
import random
import subprocess
import threading

BULBS, CUE_EVERY, CLIPS = 100_000, 400, 10
PROGRAM = os.environ["PROGRAM"]


def frames(clip):
    """Noise that slides along. One frame of it is more than an output buffer holds."""
    noise = random.Random(clip).randbytes(BULBS + CUE_EVERY)
    return (noise[tick : tick + BULBS] for tick in range(CUE_EVERY))


pack = subprocess.Popen(
    [PROGRAM, "pack", "-", "-", "--bulbs", str(BULBS), "--cue-every", str(CUE_EVERY)],
    stdin=subprocess.PIPE,
    stdout=subprocess.PIPE,
)
play = subprocess.Popen([PROGRAM, "play", "-", "-"], stdin=pack.stdout, stdout=subprocess.PIPE)
pack.stdout.close()
has_played = [threading.Event() for _ in range(CLIPS)]
held_back = []


def feed():
    with pack.stdin:
        for clip in range(CLIPS):
            # A batch, the clip that ends it, and one more for the buffers may be on their way.
            if clip >= 7 and not held_back and not has_played[clip - 7].wait(60):
                held_back.append(clip - 7)
            pack.stdin.writelines(frames(clip))


threading.Thread(target=feed, daemon=True).start()
for clip in range(CLIPS):
    for frame in frames(clip):
        assert play.stdout.read(BULBS) == frame, f"clip {clip} is wrong"
    has_played[clip].set()

assert play.stdout.read() == b""
assert pack.wait() == 0 and play.wait() == 0
assert not held_back, f"clip {held_back[0]} was held until the show had ended"
