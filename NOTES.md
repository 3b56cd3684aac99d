# Notes

## Open questions about the spec
None.

## Rules that must always hold
1. Every bulb has exactly its original brightness at every tick.
2. No more effects are ever active than my controller's limit. What doesn't fit is sent as plain
   values, so a low limit makes a larger file and never a failure.
3. Playing from any cue point, or from `--from` to `--to`, shows exactly the frames that playing
   from the beginning shows at those ticks, both ends included, in order.
4. A newly packed show plays in two frames, the list of effects and 4,096 packed bytes, whatever is
   in it, and is read once from front to back. `play` and `info` may also have fixed buffers for
   reading and writing, one line of CSV, and `info`'s list of cue points. There's no third frame for
   a dim's picture.
5. A damaged file is refused. It never crashes the player or lights the wrong bulbs, and no frame
   goes out before every byte that it depends on has been checked. The start of one newly packed
   show joined to the rest of another is damaged, unless it's byte for byte one of them.
6. A pack that fails leaves my files as they were.
7. A show that I packed with an earlier release still plays, even one of no ticks.
8. The memory for packing depends on how far apart the cue points are, and not on how long the show
   is.
9. Naming props never makes a file larger, and never changes a brightness, even if I name them
   wrongly.
10. Without `--prop`, `pack` writes LSP2, which players from before props play. With it, the file
    has a header that they refuse.
11. An empty export never replaces a show. It's refused with exit code 1, even with `--cue`, and
    nothing is written.
12. Every show within the limits packs, with no panic or hang.

## Other rules
### What's refused
- An export that ends partway through a tick is refused.
- CSV has no header line. A byte-order mark, CR LF and spaces around a number are allowed, and a
  blank line is refused. A line may be any length, and is read whole before it's checked.
- A prop that's malformed, runs backward, passes the last bulb, isn't a whole number of pixels or
  overlaps another is refused before anything is read or written, so even before an empty export
  is. Naming one twice is an overlap.
- A `--to` before `--from` is refused before any file is opened, and the message gives both ticks.
- A `--cue`, `--from` or `--to` at or past the end of the show is refused. If both `--from` and
  `--to` are, the message names `--from`'s tick.

### Files and pipes
- A pipe hides where its bytes come from, so `cat show | lightpack pack - show` does replace the
  show, like any other existing output.
- Ctrl-C ends a command at once. That leaves the old output, and may leave a hidden file whose name
  ends in `.saving~` beside it. The next save of that output removes it.
- Damage between two cue points doesn't stop playing from a later one, unless it hides where that
  is.
- When `play` writes to a pipe, right frames from before the damage may have gone out, even those
  since the last cue point.

### Size and time
- A file is at most 1% larger than it would be as LSP1, plus 16 bytes for each cue point and 16 for
  the show.
- With a limit that's never reached, each command takes at most about twice as long as with the
  default.
- Every effect stops at a cue point, and the frame there is sent afresh. So more cue points make a
  larger file, and fewer make packing use more memory and fewer cores.

### What the search finds
- An effect's steps may be up to 255 ticks apart. A fade whose steps are uneven is sent as plain
  values or as several short fades.
- A band or stripes may be of any width and still be a shift.
- On a long string with accents over a plain background, the search's effort can run out, and it
  then leaves more to plain values.
- A dim or a pixel mirror counts as one effect, and is only used where it saves bytes. A prop of one
  color often has fades or a repeat instead.
- A dim keeps its slot in the list while its bulbs hold steady, unless that's for 32 ticks or more
  and the list may be full.
- `info` lists a shift under a dim from the tick before its first move shows, as that's when it
  becomes active.
- A picture that comes back without reaching full brightness again is known if it's among the last
  32 that were found in its prop.
- The effort to find dims is limited for each prop. In one that's mostly noise, a dim that falls by
  less than a third may be missed.
