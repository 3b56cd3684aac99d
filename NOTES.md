# Notes

## Open questions about the spec
None.

## Rules that must always hold
1. Every bulb has exactly its original brightness at every tick.
2. No more effects are ever active than my controller's limit. What doesn't fit is sent as plain
   values, so a low limit makes a larger file and never a failure.
3. Starting at any cue point shows the same thing as playing from the beginning.
4. A newly packed show plays in two frames, the list of effects and 4,096 packed bytes, whatever is
   in it, and is read once from front to back. `play` and `info` may also have fixed buffers for
   reading and writing, one line of CSV, and `info`'s list of cue points. There's no third frame for
   a dim's picture.
5. A damaged file is refused. It never crashes the player or lights the wrong bulbs, and no frame
   goes out before every byte that it depends on has been checked. The start of one newly packed
   show joined to the rest of another is damaged, unless it's byte for byte one of them.
6. A pack that fails leaves my files as they were.
7. A show that I packed with an earlier release still plays.
8. The memory for packing depends on how far apart the cue points are, and not on how long the show
   is.
9. Naming props never makes a file larger, and never changes a brightness, even if I name them
   wrongly.
10. Without `--prop`, `pack` writes LSP2, which players from before props play. With it, the file
    has a header that they refuse.
11. The frames from `--from` to `--to` are exactly those that playing from the beginning shows at
    those ticks, both ends included, in order.
12. An empty export never replaces a show.
13. Every show within the limits packs, with no panic or hang.

## Other rules
- An export has one byte for each bulb at each tick, raw or as CSV. A color bulb counts as three.
- Holding steady doesn't use up one of the controller's effects, and costs no bytes.
- The user names cue points, and more are added at a regular interval. Tick 0 is always one.
- The user gives the controller's limit when packing, and the packed show records it. With one
  that's never reached, each command takes at most about twice as long as with the default.
- Ctrl-C ends a command at once. That leaves the old output, and may leave a hidden file whose name
  ends in `.saving~` beside it. The next save of that output removes it.
- A file is at most 1% larger than it would be as LSP1, plus 16 bytes for each cue point and 16 for
  the show.
- The format allows 1 to 16,777,216 bulbs, and a limit of 0 to 65,535 effects.
- An empty export is refused with exit code 1, even with `--cue`, and nothing is written. Wrong
  props are refused first. A show of no ticks that was packed earlier still plays.
- An export that ends partway through a tick is refused.
- CSV has no header line. Spaces around a number are allowed, and a blank line is refused. A line
  may be any length, and is read whole before it's checked. The last one needn't end.
- `--from` may name any tick. Playing starts at the cue point before it, and shows nothing until
  then.
- `--to` may name any tick too, counted from the show's start. The ticks after it are checked but
  not shown, so `play` doesn't end until its input does, and exits with 1 if they're damaged.
- A `--to` before `--from` is refused before any file is opened, and the message gives both ticks.
- A `--cue`, `--from` or `--to` at or past the end of the show is refused. If both `--from` and
  `--to` are, the message names `--from`'s tick.
- Damage between two cue points doesn't stop playing from a later one, unless it hides where that
  is.
- A `--from` past the join of a spliced file may play the second show's frames, or refuse.
- When `play` writes to a pipe, right frames from before the damage may have gone out, even those
  since the last cue point. A named output file is left as it was.
- An output that's the same file as the input is refused, even if either comes by way of `<` or
  `>>`. So is `>`, but the shell has emptied the file by then. A pipe hides where its bytes come
  from, so `cat show | lightpack pack - show` does replace the show, like any other existing output.
- Every effect stops at a cue point, and the frame there is sent afresh. So more cue points make a
  larger file, and fewer make packing use more memory and fewer cores.
- The search looks for shifts of up to 64 bulbs at a step, and steps of up to 255 ticks apart. A
  fade whose steps are uneven is sent as plain values or as several short fades.
- A band or stripes may be of any width and still be a shift. At about 10 pixels a step or more,
  they may get a repeat and patches instead, which take many more bytes.
- The search's effort is limited to a fixed multiple of a clip's size. On a long string with accents
  over a plain background, it can run out, and then leaves more to plain values.
- A prop that's malformed, runs backward, passes the last bulb, isn't a whole number of pixels or
  overlaps another is refused before anything is written. Naming one twice is an overlap.
- A pixel mirror and a dim each count as one effect. A chase under a dim is a shift, and a second
  one to wrap it around.
- A dim need only be found if its picture reaches full brightness between the same two cue points.
- The other effects are found inside props, outside them and across their edges.
- A dim or a pixel mirror is only used where it saves bytes. A prop of one color often has fades or
  a repeat instead.
- A dim keeps its place in the list while its bulbs hold steady, unless that's for 32 ticks or more
  and the list may be full.
- `info` lists a shift under a dim from the tick before its first move shows, as that's when it
  becomes active. It may be of any speed.
- A picture that comes back without reaching full brightness again is known if it's among the last
  32 that were found in its prop.
- The effort to find dims is limited for each prop. In one that's mostly noise, a dim that falls by
  less than a third may be missed.
