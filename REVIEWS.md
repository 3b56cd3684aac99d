# Reviews

## 2027-01-07, of commit 1ec445c
Three bugs, all of time or size. There was no wrong frame, broken limit or panic. Times are from a
release build on four cores, and `stet build`'s program gave about the same.

### Bugs, worst first
**1. Packing with props of 10 pixels takes 9 to 16 times as long as without.** In this show, a
picture moves a pixel at each tick, and jumps back at every third:

    python3 -c 'import random, sys
    p = random.Random(1).randbytes(24000)
    for t in range(4000): s = 3 * (t % 3); sys.stdout.buffer.write(p[s:] + p[:s])' > show.raw
    time lightpack pack show.raw show.lsp --bulbs 24000
    time lightpack pack show.raw show.lsp --bulbs 24000 \
      $(for a in $(seq 0 30 23999); do echo --prop $a-$((a + 29)); done)

In this one, it flickers:

    python3 -c 'import random, sys
    r = random.Random(1); p = r.randbytes(24000)
    for t in range(4000):
      n = r.randrange(250)
      sys.stdout.buffer.write(p.translate(bytes(v * n // 255 for v in range(256))))' > show.raw

README.md and the owner's ticket allow "at most about four times as long" for props of 10 pixels or
more. It took these times. Processor time is worse still, at up to 27 times.

| Props | Jumping | Flickering |
|-|-|-|
| none | 0.18 s | 0.32 s |
| 400 of 20 three-bulb pixels | 1.1 s, 6 times | 2.0 s, 6 times |
| 800 of 10 three-bulb pixels | 1.6 s, 9 times | 3.0 s, 9 times |
| 2,400 of 10 one-bulb pixels | 1.3 s, 7 times | 5.2 s, 16 times |

**2. A plain chase isn't found at all if its band of light is wide.**

    python3 -c 'import sys
    for t in range(400): sys.stdout.buffer.write((bytes(t) + b"\xff" * 34).ljust(600, b"\0"))' |
      lightpack pack - - --bulbs 600 | lightpack info - --effects

It should list one shift. SPEC.md says that chases are rediscovered, and this one is exact, alone on
the string, and within every limit that NOTES.md gives for the search. A band of 33 bulbs does give
one shift, in 64 bytes. With 34, 40 or 100 there are no effects, and the file has 3,117 bytes.
Likewise, 400 ticks of red and white stripes, 50 pixels wide, that chase round 1,000 pixels take
40,208 bytes, with or without `--prop`. As many stripes of 10 pixels take 82.

**3. With many cue points and a high limit, playing is 400 times slower, even with no effects.** This
is four hours of 100 dark bulbs:

    head -c 57600000 /dev/zero |
      lightpack pack - show.lsp --bulbs 100 --cue-every 1 --max-effects 65535
    lightpack play show.lsp first.raw --to 0

A limit that's never reached should cost next to nothing. With the default limit, packing takes
0.2 s and playing 0.12 s. With this one, they took 15 s and 48 s. It needs both options near their
ends: with `--cue-every 40`, playing takes 1.2 s.

### For the owner to decide
Each of these follows from a gap that README.md or NOTES.md names, and each was tried.
- **A pipe that fails can replace a good file.** `cat mistyped | lightpack pack - show.lsp --bulbs
  800` leaves a show of no ticks, and `pack` exits with 0. Piping `play` of a cut file into `pack`
  leaves a valid show of 400 of its 800 ticks. Should `pack` at least refuse an empty input?
- **`pack show - > show` loses the show.** It's refused, but the shell has emptied the file.
- **`--from` past a splice plays the other show, with exit code 0.** Pack the CSV lines `10,20` and
  `30,40` with `--bulbs 2 --cue 1`, and `50,60` and `70,80` likewise, and join them at byte 33.
  `--from 1` shows `70,80`. Playing one song makes `--from` more common than when this was allowed.
- **Spliced LSP1 files play from the beginning too,** with exit code 0.
- **`--to` fails on a file that's only damaged after the song,** and saves nothing. That's NOTES.md's
  open question.
- **A cue point in a dim is costly.** A picture of 200 pixels that rises for 200 ticks and falls for
  200 takes 2,257 bytes, but 31,200 with `--cue 150`.
- **The greedy search can lose both a dim and its mirror.** Make that picture half red and half
  green, and chase it a pixel a tick: 2,272 bytes. With a second prop that mirrors it, neither effect
  is listed, and the two take 9,231.

### What held
- About 59,000 generated shows of dims, chases, fades, mirrors and sparkles, with and without props,
  at limits from 0 to 1,000. Each played back exactly, whole and between a drawn `--from` and `--to`,
  kept its limit and cue points, and was no larger with props. Each was then cut, spliced or had a
  bit changed, and playing from the beginning refused it with no wrong frame.
- Five ticks of 16,777,216 bulbs with a dim and its mirror, and 80,000 ticks between cue points.
- Odd `--to` and `--prop` values, CSV with a byte-order mark, CRLF or huge numbers, and a packed
  show joined to itself.
- Links, pipes, partly read and closed streams, a full disk, two saves at once, Ctrl-C, and a file
  that's replaced or overwritten as it plays.

## 2027-01-07, a second review, of commit 33d8cdb
Two more bugs, both with `--prop`. There was still no wrong frame or lost file. Both show in a
release build and in `stet build`'s program. The three above are still open.

### Bugs, worst first
**1. On the longest string, `pack` can hang or panic.** This show has 12 ticks of 16,777,216 bulbs.
The first 300 are a picture that chases as it dims. The last 200 are a marquee with every third bulb
lit, and the rest are dark.

    python3 -c 'import random, sys
    n, k = map(int, sys.argv[1:]); r = random.Random(1)
    p = bytes(v for _ in range(100) for v in (0, r.randrange(256), r.randrange(256)))
    m = (b"\xff" + bytes(k - 1)) * 200
    for t in range(12):
      tree = bytes(v * (12 - t) // 12 for v in p[3 * t:] + p[:3 * t])
      sys.stdout.buffer.write(tree + bytes(n - 500) + m[12 - t:][:200])' 16777216 3 > show.raw
    lightpack pack show.raw show.lsp --bulbs 16777216 --prop 0-299

It should pack, since NOTES.md and `--help` allow that many bulbs. With one dark bulb fewer, or
without `--prop`, it does so in under a second. Instead it was still busy when I stopped it after
five minutes. With `2` in place of the `3`, it panics at once, with exit code 101:

    stopped: Requires at src/clip.stet:50 (Rule.draw: require @lowest() <= first)

Either way the old output is kept, and a hidden `.saving~` file is left beside it. I only saw this
at exactly the limit, which no real street is likely to reach.

**2. A dimmed chase of red and white pixels packs 28 times too large.** This is the one that a
neighbor would meet. It's the third show in the table of the ticket on color props (d5c276f), with
each pixel drawn from red and white:

    python3 -c 'import random, sys
    r = random.Random(1); p = b"".join(r.choice([b"\xff\0\0", b"\xff\xff\xff"]) for _ in range(200))
    for t in range(400):
      s = 3 * t % 600
      sys.stdout.buffer.write(bytes(v * min(t, 400 - t) // 200 for v in p[s:] + p[:s]))' |
      lightpack pack - - --bulbs 600 --prop 0-599 | lightpack info - --effects

It should list a dim and two shifts. The ticket allows 10,000 bytes, and README.md says about 2,300,
"whether or not it chases". The dim is exact, alone on the string, and reaches full brightness. The
file has 63,262 bytes and 110 effects. Fifty pictures of each kind gave these sizes:

| Each pixel is | Bytes, still | Bytes, chasing | Chases over 10,000 |
|-|-|-|-|
| any color | 2,257 | 2,274 | 0 |
| red or green | 1,674 to 3,484 | 2,271 to 2,273 | 0 |
| red or white | 2,255 to 2,257 | 46,644 to 100,170 | 50 |
| any shade of white | 2,257 | 14,926 to 119,318 | 50 |

Chasing the other way is no better. White pixels scattered on black, and a ramp from black to white,
miss the 10,000 too.

### For the owner to decide
These follow from what README.md or NOTES.md says, and aren't in the list above. Each was tried.
- **A CSV export that's cut inside its last number packs with exit code 0.** The lines `1,2` and
  `3,255`, less the last two bytes, play as `1,2` and `3,25`. Should the last line have to end?
- **Forgetting `--as csv` packs the text as brightnesses,** if its length is a multiple of
  `--bulbs`. `10,20` and `30,40` with `--bulbs 2` give six ticks, starting with `49,48`.
- **A dim that just misses full brightness is mostly lost.** A random picture of 200 pixels at the
  lesser of t and 400 − t, over 200, takes 2,257 bytes. With 399 − t it peaks at 99.5%, and takes
  72,630. Any fade whose peak falls between two ticks may be like that.
- **A fade up from black costs far more than the same fade down.** Taking 1 a tick from 600 random
  bulbs until they're dark takes 661 bytes. The same frames in reverse take 76,532, even as a prop,
  since each bulb starts to rise at its own tick.
- **The greedy search can lose a pixel mirror with no dim about.** Give each run of 10 pixels in a
  prop of 200 a new color at each of 400 ticks: 40,484 bytes. With a second prop that mirrors it, no
  mirror is listed, and the two take 78,509.
- **A chase of over 64 bulbs a step isn't looked for,** and that's only 22 color pixels. Without
  `--prop`, 400 ticks of 600 random bulbs take 669 bytes at 21 pixels a tick, and 242,129 at 22.

### What held
- Earlier releases, built from the history, on 4,380 generated shows. Without `--prop`, `pack` wrote
  the same bytes as the release before props, and with it, the same as the one before `--to`. The
  first release's files played, whole and in part, and the new ones kept within their allowed
  growth. Old players refused the newer formats. `info`'s list agreed with its totals.
- Sixteen pictures, such as rainbows, comets and candy canes, under sixteen motions, alone, copied
  and mirrored. All played back exactly, as did a show with 65,535 effects active at once.
- Packing time grew about in step with the show, up to 32,000 ticks between cue points, on thirteen
  kinds of show. Packing 4 GB of dark bulbs took the same memory as 400 MB.
- Malformed CSV, numbers at the ends of each option's range, file names that are empty, very long or
  not UTF-8, and a packed show packed again. A cut file gave a pipe whole frames only.
