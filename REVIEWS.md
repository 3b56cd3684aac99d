# Reviews

## 2027-01-07, of commit 1ec445c
Three bugs, all of time or size. There was no wrong frame, broken limit or panic. Times are from a
release build on four cores, and `stet build`'s program gave about the same.

### Bugs, worst first
**1. Packing with props of 10 pixels takes 9 to 16 times as long as without.** In this show, a
picture moves a pixel at each tick, and jumps back at every third:

    python3 -c 'import random, sys
    p = random.Random(1).randbytes(24000)
    for t in range(4000): s = 3 * (t % 3); sys.stdout.buffer.write(p[s:] + p[:s])' > show.raw
    time lightpack pack show.raw show.lsp --bulbs 24000
    time lightpack pack show.raw show.lsp --bulbs 24000 \
      $(for a in $(seq 0 30 23999); do echo --prop $a-$((a + 29)); done)

In this one, it flickers:

    python3 -c 'import random, sys
    r = random.Random(1); p = r.randbytes(24000)
    for t in range(4000):
      n = r.randrange(250)
      sys.stdout.buffer.write(p.translate(bytes(v * n // 255 for v in range(256))))' > show.raw

README.md and the owner's ticket allow "at most about four times as long" for props of 10 pixels or
more. It took these times. Processor time is worse still, at up to 27 times.

| Props | Jumping | Flickering |
|-|-|-|
| none | 0.18 s | 0.32 s |
| 400 of 20 three-bulb pixels | 1.1 s, 6 times | 2.0 s, 6 times |
| 800 of 10 three-bulb pixels | 1.6 s, 9 times | 3.0 s, 9 times |
| 2,400 of 10 one-bulb pixels | 1.3 s, 7 times | 5.2 s, 16 times |

**2. A plain chase isn't found at all if its band of light is wide.**

    python3 -c 'import sys
    for t in range(400): sys.stdout.buffer.write((bytes(t) + b"\xff" * 34).ljust(600, b"\0"))' |
      lightpack pack - - --bulbs 600 | lightpack info - --effects

It should list one shift. SPEC.md says that chases are rediscovered, and this one is exact, alone on
the string, and within every limit that NOTES.md gives for the search. A band of 33 bulbs does give
one shift, in 64 bytes. With 34, 40 or 100 there are no effects, and the file has 3,117 bytes.
Likewise, 400 ticks of red and white stripes, 50 pixels wide, that chase round 1,000 pixels take
40,208 bytes, with or without `--prop`. As many stripes of 10 pixels take 82.

**3. With many cue points and a high limit, playing is 400 times slower, even with no effects.** This
is four hours of 100 dark bulbs:

    head -c 57600000 /dev/zero |
      lightpack pack - show.lsp --bulbs 100 --cue-every 1 --max-effects 65535
    lightpack play show.lsp first.raw --to 0

A limit that's never reached should cost next to nothing. With the default limit, packing takes
0.2 s and playing 0.12 s. With this one, they took 15 s and 48 s. It needs both options near their
ends: with `--cue-every 40`, playing takes 1.2 s.

### For the owner to decide
Each of these follows from a gap that README.md or NOTES.md names, and each was tried.
- **A pipe that fails can replace a good file.** `cat mistyped | lightpack pack - show.lsp --bulbs
  800` leaves a show of no ticks, and `pack` exits with 0. Piping `play` of a cut file into `pack`
  leaves a valid show of 400 of its 800 ticks. Should `pack` at least refuse an empty input?
- **`pack show - > show` loses the show.** It's refused, but the shell has emptied the file.
- **`--from` past a splice plays the other show, with exit code 0.** Pack the CSV lines `10,20` and
  `30,40` with `--bulbs 2 --cue 1`, and `50,60` and `70,80` likewise, and join them at byte 33.
  `--from 1` shows `70,80`. Playing one song makes `--from` more common than when this was allowed.
- **Spliced LSP1 files play from the beginning too,** with exit code 0.
- **`--to` fails on a file that's only damaged after the song,** and saves nothing. That's NOTES.md's
  open question.
- **A cue point in a dim is costly.** A picture of 200 pixels that rises for 200 ticks and falls for
  200 takes 2,257 bytes, but 31,200 with `--cue 150`.
- **The greedy search can lose both a dim and its mirror.** Make that picture half red and half
  green, and chase it a pixel a tick: 2,272 bytes. With a second prop that mirrors it, neither effect
  is listed, and the two take 9,231.

### What held
- About 59,000 generated shows of dims, chases, fades, mirrors and sparkles, with and without props,
  at limits from 0 to 1,000. Each played back exactly, whole and between a drawn `--from` and `--to`,
  kept its limit and cue points, and was no larger with props. Each was then cut, spliced or had a
  bit changed, and playing from the beginning refused it with no wrong frame.
- Five ticks of 16,777,216 bulbs with a dim and its mirror, and 80,000 ticks between cue points.
- Odd `--to` and `--prop` values, CSV with a byte-order mark, CRLF or huge numbers, and a packed
  show joined to itself.
- Links, pipes, partly read and closed streams, a full disk, two saves at once, Ctrl-C, and a file
  that's replaced or overwritten as it plays.
