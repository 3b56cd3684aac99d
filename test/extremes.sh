#!/bin/sh
# Packs shows of awkward shapes and contents with the built program, $PROGRAM.
set -eu

# Writes the bytes that a Python expression makes to the file "show".
make_show() {
  python3 -c "import random, sys; random.seed(1); sys.stdout.buffer.write($1)" > show
}

round_trip() {
  "$PROGRAM" pack show packed "$@"
  "$PROGRAM" play packed - | cmp show -
}

# Noise can't shrink, but hardly grows.
make_show 'random.randbytes(8_000_000)'
round_trip --bulbs 10000
[ "$(wc -c < packed)" -le 8025000 ]

# Twinkling is full of chance matches.
make_show 'random.randbytes(4_000_000).translate(bytes([0, 255] * 128))'
round_trip --bulbs 10000 --max-effects 65535

# Every house flashes its own brightness.
make_show 'b"".join(random.randbytes(1) * 50 for _ in range(160_000))'
round_trip --bulbs 10000

# Every house has its own chase, all at the same speed, so they look like one at first.
make_show '(lambda houses: b"".join(h[t % 100 :][:100] for t in range(800) for h in houses))([bytes(random.choices([0, 255], k=100)) * 2 for _ in range(100)])'
round_trip --bulbs 10000 --max-effects 200
[ "$(wc -c < packed)" -le 20000 ]

# One bulb, with one cue point and with one at every tick.
make_show 'bytes(range(250)) * 400'
round_trip --bulbs 1 --cue-every 1000000
round_trip --bulbs 1 --cue-every 1

# The longest string, which fades and mirrors itself.
make_show '(lambda a: b"".join(f + f[::-1] for f in [a, a.translate(bytes([0, *range(255)]))]))(random.randbytes(1 << 23))'
round_trip --bulbs 16777216
[ "$(wc -c < packed)" -le 8410000 ]

# On the longest string, a prop chases as it dims, and a marquee runs up to the last bulb.
for spacing in 2 3; do
  python3 - "$spacing" > show <<'END'
import random, sys
rng = random.Random(1)
picture = bytes(value for _ in range(100) for value in (0, rng.randrange(256), rng.randrange(256)))
marquee = b"\xff".ljust(int(sys.argv[1]), b"\0") * 200
for tick in range(12):
    tree = bytes(value * (12 - tick) // 12 for value in picture[3 * tick :] + picture[: 3 * tick])
    sys.stdout.buffer.write(tree + bytes((1 << 24) - 500) + marquee[12 - tick :][:200])
END
  (ulimit -t 20; round_trip --bulbs 16777216 --prop 0-299)
done
