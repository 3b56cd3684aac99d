# lightpack

lightpack shrinks a street's holiday light show, without loss, so that it can play on controllers
with very little memory.

A show is exported as a brightness from 0 to 255 for every bulb at every **tick**, which is one step
of the show's clock. One tick's brightnesses make a **frame**. That's too much data for a small
controller, so lightpack looks for **effects**: ranges of bulbs that fade, dim, chase along the
string or mirror another house. A controller can only run so many effects at once, which is its
**limit**, so lightpack keeps those that save the most. Every other change is sent as a **patch**,
which gives the plain brightnesses of some bulbs for one tick.

A **cue point** is a tick where the packed show starts afresh, so that a controller can begin there
without playing what came before. To play a show, a controller needs room for two frames, its list
of effects and 4,096 packed bytes.

## Try it
From the top of this project, build the program and try it on a made-up street of four houses:

    stet build -o tmp/lightpack
    cd tmp
    python3 ../examples/street.py 4 800 > show.raw
    ./lightpack pack show.raw show.lsp --bulbs 800 --max-effects 8 --cue 250
    ./lightpack play show.lsp - | cmp - show.raw
    ./lightpack info show.lsp --effects

`pack` writes the packed show. `play` turns it back into frames, and `cmp` prints nothing because
they're just what was exported. `info` checks the file, and lists the effects in lines such as
these, followed by the show's totals:

    ticks 0-248: bulbs 200-399 mirror 199-0
    ticks 1-85: bulbs 400-799 fade by -3
    ticks 2-248: bulbs 0-197 shift by -2 every 2 ticks

To make a copy for real use, run `stet release -o out/lightpack` from the top of the project. That
also runs the proofs and the tests.

## Packing your own show
An export has one byte for each bulb, one frame after another. With `--as csv`, `pack` reads and
`play` writes a line of numbers for each frame instead. A color light, or **pixel**, counts as three
or four bulbs. Any file may be `-` for a pipe. Ticks and bulbs are counted from 0.

| Option of `pack` | Meaning |
|-|-|
| `--bulbs N` | Each frame has N bulbs, from 1 to 16,777,216. This option is required. |
| `--max-effects N` | The controller's limit is N, from 0 to 65,535. It's 32 by default. |
| `--cue TICK` | This tick, such as the start of a song, is a cue point. It can be repeated. |
| `--cue-every N` | Tick 0 and every multiple of N are cue points too. N is 400 by default. |
| `--prop FIRST-LAST[:N]` | Those bulbs are one **prop**, such as a house or a tree, with N to a pixel: 1, 3 or 4, and 3 by default. It can be repeated. See [Color props](#color-props). |

The exit code is 1 for an empty or bad export or a damaged show, 2 for a wrong command line, and 3
if a file can't be read or written. Some mistakes can't be noticed, so read the
[warnings](#warnings) too.

## What's proved
Stet's prover shows that each of these holds for every input. The proofs begin and end at frames,
and share one definition of what a packed file of any format shows at each tick. That's `frame_at`
in src/container.stet and, under it, src/meaning.stet.

### Packing
- The file shows just the frames that the packer was given: each bulb, at each tick, and no more
  ticks.
- The file records the limit, and never has more effects active than that. Every kind counts.
- `pack` only succeeds with a show of at least one tick, so an empty one never replaces a file.
- The instructions between two cue points are never longer with props than without.
- However long the show is, at most 32 stretches between cue points wait to be packed, and all but
  the latest hold less than 128 MiB of the show between them.
- A round of the search starts growing no more effects once its own count of its effort is over a
  fixed multiple of the stretch's size.

**The first two hold because they're checked on every run.** Before `pack` writes a stretch, it
plays it through a new player, whose limit is at most yours, and compares every bulb at every tick
with the original. A difference would stop it with a panic. What's proved is that the packer can't
skip this check, and that it passes exactly when the instructions mean the original frames.

### Playing
These hold as long as nothing changes the file while it plays.
- Started at any tick, `play` shows the file's frame for that tick and then each later one, in
  order. It only succeeds after the one for `--to`, or else the last. So starting at a cue point
  matches playing from the beginning.
- It starts from the last cue point at or before that tick.
- It never shows a frame after `--to`, even if it fails, and it can't succeed if `--to` is before
  `--from` or past the show's end.
- It only succeeds if the file ends with its end mark, even with `--to`. So a file that's been cut
  short can't pass for a shorter show.
- No frame goes out until all the bytes that it's drawn from have passed their checksums.
- In an [LSP2 or LSP3 file](#formats-and-old-files), playing only goes on past a cue point if the
  bytes there repeat the checksum before them.
- At most 4,096 packed bytes of such a file are held at once, whatever is in it, besides a fixed
  buffer for reading.
- The player draws each effect as [the table below](#the-effects) says, and refuses just the
  instructions that the format rules out, such as an effect over the limit.
- No instructions, however damaged, can make the player crash, or spend forever on a tick.
- The player has two frames and a list that never holds more effects than its limit. It's made
  once for a show, and takes no more memory as it plays.

### Saving
- Files only change through the save in Stet's library, and a command can't fail once that has
  succeeded.

## What's only tested
None of these is proved. They're tried on chosen or generated shows.

### That the commands succeed
The proofs rule out a wrong answer, but would allow `pack` to panic or `play` to refuse a good file.
- `pack` finishes, with no panic in the search or in its check, and `play` accepts what it wrote,
  from every tick.
- A saved file of each format still plays, up to any `--to` that's within the show. A separate,
  plain reader, writer and player agree with the real ones about each format.

### The way in and out
- Exports are read rightly, frames are written rightly as raw bytes or CSV, and the options and the
  bytes are passed on to the proved code.
- Cue points fall where you asked, and `info` describes the file correctly.
- Each refusal, such as that of a bad prop or `--to`, has the right message and exit code. An empty
  export is refused before anything goes to a pipe.
- A named file is saved whole or not at all, so a failed command leaves the old one.
- An output can't replace the input, whether they're named or opened by the shell.

### That damage is noticed
- A file that's cut or changed, or whose sections or blocks were swapped, repeated or dropped, never
  shows a wrong frame, and `info` refuses a changed one.
- An LSP2 or LSP3 file that's **spliced** from the start of one show and the rest of another, at any
  byte, is refused if it's played from the beginning.

### Sizes and times
- The search finds the effects, and the result is small.
- A whole file is no larger with props than without, and LSP2 is only a little larger than LSP1.
- `pack` and `play` write as they go, and how many stretches are packed at once makes no difference
  to the file.
- The search's time stays in proportion to the show, on three that are made to slow it down.
- A limit that's never reached costs `pack`, `play` and `info` next to no time.
- Packing with props of 200 pixels takes at most about four times as long as without.

The figures under [Size and speed](#size-and-speed), including the search's memory, were only
measured by hand.

## Warnings
- **`pack` can't notice an export that's cut between ticks or inside its last number,** since a
  CSV's last line needn't end. So a pipe that fails partway can replace a good file with a shorter
  show. An empty export is refused, and nothing is written.
- **Nor can it notice a forgotten `--as csv`.** If the text's length is a multiple of `--bulbs`,
  it's packed as brightnesses.
- **`lightpack pack show - > show` loses the show.** It's refused, but the shell has emptied the
  file by then.
- **A pipe, or a file that the shell opened, is written as the command goes.** If the command fails,
  part of its output may be there.
- **What `--from` skips isn't checked,** so a `--from` past a splice may play the second show and
  succeed. `info` checks a whole file.
- **The checksums are meant for accidents, and not for forgeries.** In LSP2 and LSP3 they have 64
  bits.

## Playing one song
Name its first tick and its last. This gives 400 frames:

    ./lightpack play show.lsp song.raw --from 400 --to 799

Both count from the show's start, and needn't be next to a cue point. Either may be left out, so
`--to 0` gives just the first frame. A `--to` that's before `--from`, or that the show doesn't have,
is refused with exit code 2.

The rest of the file is still read and checked, though nothing more is written. So a show that's
damaged after the song is refused too, with exit code 1.

## Color props
Name each house or tree, as in `--prop 0-599 --prop 600-1199`, and `pack` also looks for these:

    ticks 0-399: bulbs 0-599 dim
    ticks 0-399: bulbs 600-1199 mirror 599-0 in pixels of 3

In a **dim**, a whole prop shows a picture times a level from 0 to 1, which may change at every
tick. The picture may chase round the prop meanwhile. That's listed and counted as shifts, so a
dimmed chase takes three effects, or two and some patches. **A dim need only be found if its picture
reaches full brightness between the same two cue points,** so a fade that a cue point cuts may pack
badly on its darker side. **Props of under 6 bulbs are never dimmed,** since a level takes about as
many bytes as their values do.

A **pixel mirror** shows, in reverse order, the pixels of a range further left, in the same prop or
in another with the same N.

Each stretch between two cue points is packed with the props and without, and the smaller is kept.
So naming them wrongly only costs time. The other effects are found inside props, outside them and
across their edges.

## The effects
An effect takes a step at every tick, or once in every few. A chase is played by a shift.

| Effect | At each step, a bulb takes |
|-|-|
| hold | its last brightness. Every bulb does this unless told otherwise, so it costs no bytes and doesn't count toward the limit |
| fade | its last brightness plus a whole number, stopping at 0 or 255 |
| shift | the last brightness of a bulb some way along. A second shift wraps a chase around |
| mirror | the new brightness of its opposite in a range further left |
| repeat | the new brightness of a bulb some way to the left |
| pixel mirror | the new brightness of the same bulb of its pixel's opposite, further left |
| dim | its brightness in a picture times a level, rounded down. The picture is kept in the last frame, in place of what those bulbs showed, and a shift under the dim moves it after each step's tick |

## Size and speed
Five minutes of 10,000 bulbs (`street.py 50 12000`) is 120 MB, which xz takes to 3.8 MB. It packs to
0.63 MB with a limit of 64 effects, 1.5 MB with 32, and 30 MB with none. On four cores, packing
takes 0.4 s and 150 MB of memory, and playing takes 0.02 s and 3 MB. A show 100 times as long needs
about the same memory. 400 ticks of noise on 100,000 bulbs pack to 40 MB, and play in 2.4 MB, as a
dark show does. Random twinkling is much slower to pack, at 10 to 20 MB a second. The slowest shows
that we know have accents over a plain fade, and take about 10 s a megabyte on one core.

With props of 200 three-bulb pixels, 400 ticks of a dimmed picture take about 2,300 bytes, whether
or not it chases or is mirrored. Without `--prop` they take over 200,000. Packing with props mostly
takes two to three times as long as without, and **at most about four times as long for props of 200
pixels.** Many small props can take longer. These were measured on four cores, with 24,000 bulbs of
a picture that jumps about or flickers:

| Props | Times as long as without |
|-|-|
| 400 of 20 three-bulb pixels | about 6 |
| 800 of 10 three-bulb pixels | 7 to 9 |
| 2,400 of 10 one-bulb pixels | 7 to 16 |
| 4,000 of 2 three-bulb pixels | 4 to 15 |

### Shows that pack badly
The search is greedy, and doesn't promise the smallest file. These shows play back exactly, but take
far more bytes than you might expect. The sizes are for 600 bulbs, or props of 200 pixels.
- **A fade up from black can cost far more than the same fade down.** Taking 1 a tick from random
  bulbs until they're dark takes 661 bytes. The same frames in reverse take about 76,500, even as a
  prop, since each bulb starts to rise at its own tick.
- **A dim is costly if a cue point cuts it, or if it just misses full brightness.** A picture that
  rises for 200 ticks and falls for 200 takes 2,257 bytes, but 31,200 with `--cue 150`. It takes
  72,630 if it peaks at 99.5%, as it may when the peak falls between two ticks.
- **A chase of over 64 bulbs a step isn't looked for,** unless it's under a dim. For 400 ticks, one
  takes about 670 bytes at 21 pixels a tick, and 242,000 at 22.
- **Bands or stripes that move about 10 pixels a step or more** may get a repeat and patches in
  place of a shift, which take many more bytes.
- **The search can miss a pixel mirror, and a dim with it.** A dimmed chase that's half red and half
  green takes about 2,300 bytes, but 9,200 with a second prop that mirrors it. A prop whose runs of
  10 pixels change color at each of 400 ticks takes about 40,500, but 78,500 with its mirror.

## Formats and old files
A file that's packed with `--prop` begins with `LSP3`, which players from before props refuse.
Without `--prop` it begins with `LSP2`, which they play.

The first release's player refuses both of those, and its files begin with `LSP1`. They still play
from any tick, and `info` describes them, but they keep two faults:
- Playing one holds all the packed bytes between two cue points, which can be many megabytes.
- The start of one joined to the rest of another may play as if nothing were wrong.

Packing a show again mends both, though it can't tell that an old file was already spliced. If you
no longer have the export, play it back, and give `pack` the bulbs, limit and cue points that `info`
lists:

    ./lightpack play old.lsp show.raw
    ./lightpack pack show.raw new.lsp --bulbs 800 --max-effects 8 --cue 250

## Working on it
To write a controller's player, start from src/player.stet. The bytes are described at the top of
src/container.stet and src/instructions.stet. src/packer.stet packs one stretch between cue points,
which the code calls a clip, and its search starts in src/search.stet.

A module's tests are beside it, those of whole commands are in src/commands, and the scripts in
test/ try the built program. `stet test --scripts` runs them all. A change has to pass
`stet prove --thorough`, and then `stet test --thorough --scripts`. NOTES.md has the rules that it
must keep.
