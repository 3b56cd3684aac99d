# lightpack

Packs a street's light show, without loss, for controllers with very little memory. It finds the
ranges of bulbs that fade, dim, chase or mirror another house, keeps the ones that save the most
within the controller's limit, and patches every other change with plain values. Playing takes two
frames, a bounded list of effects and 4,096 packed bytes, and can start at any cue point.

## Using it
Build it, and try it on a made-up street of four houses:

    stet release -o out/lightpack
    python3 examples/street.py 4 800 > show.raw
    out/lightpack pack show.raw show.lsp --bulbs 800 --max-effects 8 --cue 250
    out/lightpack play show.lsp - | cmp - show.raw
    out/lightpack play show.lsp rest.csv --from 250 --as csv
    out/lightpack info show.lsp --effects

The last of those lists what was found, in lines such as these, and then the show's totals:

    ticks 0-248: bulbs 200-399 mirror 199-0
    ticks 1-85: bulbs 400-799 fade by -3
    ticks 2-248: bulbs 0-197 shift by -2 every 2 ticks

A show has one byte for each bulb, one tick after another. With `--as csv` it has a line of numbers
for each tick instead. Any file may be `-` for a pipe. Ticks and bulbs are counted from 0.

An empty export is refused, and nothing is written. But **`pack` can't notice an export that's cut
between ticks or inside its last number,** since a CSV's last line needn't end. **Nor can it notice
a forgotten `--as csv`:** if the text's length is a multiple of `--bulbs`, it's packed as
brightnesses.

| Option of `pack` | Meaning |
|-|-|
| `--bulbs N` | How many bulbs each tick has. It's required. |
| `--max-effects N` | How many effects the controller can run at once. 32 by default. |
| `--cue TICK` | Adds a cue point, such as the start of a song. It can be repeated. |
| `--cue-every N` | Puts a cue point at every multiple of N ticks too. 400 by default. |
| `--prop FIRST-LAST[:N]` | Those bulbs are one prop, with N to a pixel: 1, 3 or 4, and 3 by default. It can be repeated. |

The exit code is 1 for an empty or bad export or a damaged show, 2 for a wrong command line, and 3
if a file can't be read or written.

## Playing one song
Name its first tick and its last. This gives 400 frames:

    out/lightpack play show.lsp song.raw --from 400 --to 799

Both count from the show's start, and needn't be next to a cue point. Either may be left out, so
`--to 0` gives just the first frame. A `--to` that's before `--from`, or that the show doesn't have,
is refused with exit code 2.

The rest of the file is still read and checked, though nothing more is written. So a show that's
damaged after the song is refused too, with exit code 1.

## Color props
Name each house or tree, as in `--prop 0-599 --prop 600-1199`, and `pack` also looks for these:

    ticks 0-399: bulbs 0-599 dim
    ticks 0-399: bulbs 600-1199 mirror 599-0 in pixels of 3

In a **dim**, a whole prop shows a picture times a level from 0 to 1, which may change at every
tick. The picture may chase round the prop meanwhile. That's listed and counted as shifts, so a
dimmed chase takes three effects, or two and some patches. **A dim need only be found if its picture
reaches full brightness between the same two cue points,** so a fade that a cue point cuts may pack
badly on its darker side. **Props of under 6 bulbs are never dimmed,** since a level takes about as
many bytes as their values do.

A **pixel mirror** shows, in reverse order, the pixels of a range further left, in the same prop or
in another with the same N.

Each stretch between two cue points is packed with the props and without, and the smaller is kept.
So naming them wrongly only costs time. The file begins with `LSP3`, which players from before props
refuse. Without `--prop` it begins with `LSP2`, which they play.

## Old files
The first release's player refuses both of those, and its files begin with `LSP1`. They still play
from any tick, and `info` describes them, but they keep two faults:
- Playing one holds all the packed bytes between two cue points, which can be many megabytes.
- The start of one joined to the rest of another may play as if nothing were wrong.

Packing a show again mends both, though it can't tell that an old file was already spliced. If you
no longer have the export, play it back, and give `pack` the bulbs, limit and cue points that `info`
lists:

    out/lightpack play old.lsp show.raw
    out/lightpack pack show.raw new.lsp --bulbs 800 --max-effects 8 --cue 250

## The effects
| Effect | At each step, a bulb takes |
|-|-|
| hold | its last brightness. Every bulb does this unless told otherwise, so it's free |
| fade | its last brightness plus a whole number, stopping at 0 or 255 |
| shift | the last brightness of a bulb some way along. A second shift wraps a chase around |
| mirror | the new brightness of its opposite in a range further left |
| repeat | the new brightness of a bulb some way to the left |
| pixel mirror | the new brightness of the same bulb of its pixel's opposite, further left |
| dim | its brightness in a picture times a level, rounded down. The picture is kept in the last frame, in place of what those bulbs showed, and a shift under the dim moves it after each step's tick |

To write a controller's player, start from src/player.stet. The bytes are described at the top of
src/container.stet and src/instructions.stet. The search starts in src/search.stet.

## Size and speed
Five minutes of 10,000 bulbs (`street.py 50 12000`) is 120 MB, which xz takes to 3.8 MB. It packs to
0.63 MB with a limit of 64 effects, 1.5 MB with 32, and 30 MB with none. On four cores, packing
takes 0.4 s and 150 MB of memory, and playing takes 0.02 s and 3 MB. A show 100 times as long needs
about the same memory. 400 ticks of noise on 100,000 bulbs pack to 40 MB, and play in 2.4 MB, as a
dark show does. Random twinkling is much slower to pack, at 10 to 20 MB a second. The slowest shows
that we know have accents over a plain fade, and take about 10 s a megabyte on one core.

With props of 200 three-bulb pixels, 400 ticks of a dimmed picture take about 2,300 bytes, whether
or not it chases or is mirrored. Without `--prop` they take over 200,000. Packing with props mostly
takes two to three times as long as without, and **at most about four times as long for props of 200
pixels.** Many small props can take longer. These were measured on four cores, with 24,000 bulbs of
a picture that jumps about or flickers:

| Props | Times as long as without |
|-|-|
| 400 of 20 three-bulb pixels | about 6 |
| 800 of 10 three-bulb pixels | 7 to 9 |
| 2,400 of 10 one-bulb pixels | 7 to 16 |
| 4,000 of 2 three-bulb pixels | 4 to 15 |

## What's proved
The proofs share one definition of what a packed file of any format shows at each tick, which is
`frame_at` in src/container.stet and, under it, src/meaning.stet. They also share three gaps, each
of which is only tested:
- **That the commands succeed.** The proofs rule out a wrong answer. They'd allow `pack` to panic,
  or `play` to refuse a good file.
- **The way in and out.** The proofs begin and end at frames. They leave out reading an export,
  writing frames as raw bytes or CSV, and the few lines that pass on the options and the bytes.
- **That damage is noticed.** It's proved that the checksums are compared, but not that a changed or
  spliced file fails them.

**Packing**
- The file shows just the frames that the packer was given: each bulb, at each tick, and no more
  ticks. This holds because it's checked on every run (see below).
- `pack` only succeeds with a show of at least one tick, so an empty one never replaces a file.
- The file records your limit, and never has more effects active than that. Dims, the shifts under
  them, and pixel mirrors all count.
- The instructions between two cue points are never longer with props than without. That the whole
  file is then no larger is only tested.
- However long the show is, at most 32 stretches between cue points wait to be packed, and all but
  the latest hold less than 128 MiB of the show between them. The rest of packing's memory, such as
  the search's, was only measured.
- The search counts its effort, and stops trying new effects while it's over an allowance. The time
  that it really takes is only tested.

**Playing,** as long as nothing changes the file meanwhile
- Started at any tick, `play` shows the file's frame for that tick and then each later one, in
  order. It only succeeds after the one for `--to`, or else the last. So starting at a cue point
  matches playing from the beginning.
- It starts from the last cue point at or before that tick. **What it skips isn't checked,** so a
  `--from` past a splice may play the second show and succeed. `info` checks a whole file.
- It never shows a frame after `--to`, even if it fails, and it can't succeed if `--to` is before
  `--from` or past the show's end. The messages and exit codes for those are only tested.
- It only succeeds if the file ends with its end mark, even with `--to`. So a file that's been cut
  short can't pass for a shorter show.
- No frame goes out until all the bytes that it's drawn from have passed their checksums.
- In an LSP2 or LSP3 file, playing only goes on past a cue point if the bytes there repeat the
  checksum before them. That's the guard against a splice.
- At most 4,096 packed bytes of such a file are held at once, whatever is in it, besides a fixed
  buffer for reading.
- The player draws each effect as the table above says, and refuses just the instructions that the
  format rules out, such as an effect over the limit.
- No instructions, however damaged, can make the player crash, or spend forever on a tick.
- The player has two frames and a list that never holds more effects than its limit. It's made
  once for a show, and takes no more memory as it plays.

**Files** only change through the save in Stet's library, and a command can't fail once that has
succeeded. The library promises that a named file is saved whole or not at all, which is only tested
here. A pipe, or a file that the shell opened, is written as the command goes.

## What's checked on every run
`pack` plays each cue point's instructions through a new player, whose limit is at most yours, and
compares every bulb at every tick with the original before it writes them. A difference would stop
it with a panic.
It's proved that the packer can't skip this check, and that it passes exactly when the instructions
mean the original frames.

`play` and `info` check each block's checksum before they use any of it.

## What's only tested
- That `pack` finishes, with no panic in the search or in that check, and that `play` accepts what
  it wrote. Drawn shows go through both commands, raw and as CSV, and are played from every tick.
- That `play` accepts a `--to` that's within the show, on a saved show of each format.
- That cue points fall where you asked.
- That a saved file of each format still plays, and that a separate, plain reader, writer and player
  agree with the real ones about each. How much larger LSP2 is than LSP1.
- What the checksums catch: that a file that's cut or changed, or whose sections or blocks were
  swapped, repeated or dropped, never shows a wrong frame. Nor does an LSP2 or LSP3 file that's
  spliced from two shows, at any byte, if it's played from the beginning. Their checksums have 64
  bits, and are meant for accidents and not for forgeries.
- That both commands write as they go, and that where a batch ends makes no difference to the file.
  The memory figures above, which include the search's, were measured by hand.
- That a failed command leaves the old file, and that an output can't replace the input, whether
  they're named or opened by the shell.
- That the search's time stays in proportion to the show, on three that are made to slow it down.
- That an empty export is refused with exit code 1, and that nothing goes to a pipe first.
- That a limit that's never reached costs `pack`, `play` and `info` next to no time.
- Which props are refused, and how long packing takes with props.
- What `info` prints.
- That the search finds the effects, and how small the result is. It's greedy, and doesn't promise
  the smallest file.
