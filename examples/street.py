"""Writes a made-up show to standard output: street.py HOUSES TICKS

Each house has 200 bulbs. It runs one scene after another, or mirrors or repeats an earlier house.
"""
import random
import sys

BULBS = 200


def brightened(frame, step):
    return frame.translate(bytes(min(max(value + step, 0), 255) for value in range(256)))


def rotated(frame, by):
    return frame[-by % BULBS :] + frame[: -by % BULBS]


def scene(rng):
    """Returns a function from a scene's own tick to its frame."""
    texture = rng.randbytes(BULBS)
    speed = rng.choice([-2, -1, 1, 2])
    period = rng.choice([1, 1, 2, 3])
    step = rng.randint(2, 6)
    comet = bytes([20, 50, 90, 150, 255])[:: 1 if speed > 0 else -1].ljust(BULBS, b"\0")
    marquee = bytes([255, 255, 0, 0, 0]) * (BULBS // 5)

    def breathe(tick):
        return bytes([step * abs(tick % 80 - 40)]) * BULBS

    def sparkle(tick):
        frame = bytearray(breathe(tick))
        frame[rng.randrange(BULBS)] = 255
        return bytes(frame)

    return rng.choice(
        [
            lambda tick: texture,
            lambda tick: brightened(texture, -step * (tick // period)),
            lambda tick: rotated(texture, speed * (tick // period)),
            lambda tick: rotated(comet, speed * (tick // period)),
            lambda tick: rotated(marquee, speed * (tick // period)),
            breathe,
            sparkle,
        ]
    )


def own_frames(rng):
    while True:
        frame_at = scene(rng)
        for tick in range(rng.randint(80, 400)):
            yield frame_at(tick)


def main(houses, ticks):
    rng = random.Random(1)
    leaders = [own_frames(random.Random(house)) for house in range(houses)]
    sources = [rng.randrange(house) if house % 2 else None for house in range(houses)]
    for _ in range(ticks):
        street = []
        for house, source in enumerate(sources):
            if source is None:
                street.append(next(leaders[house]))
            else:
                street.append(street[source][:: 1 if house % 8 == 7 else -1])
        sys.stdout.buffer.write(b"".join(street))


main(int(sys.argv[1]), int(sys.argv[2]))
