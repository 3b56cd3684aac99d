# Notes

## Open questions about the spec
- **What does an export look like?** SPEC.md doesn't say. We take one byte for each bulb at each
  tick. A color bulb counts as three bulbs.
- **Does holding steady use up one of the controller's effects?** We say no. A bulb that nothing
  touches keeps its brightness, so a steady range costs no bytes and no place in the list.
- **Who chooses the cue points?** We let the user name them, and add more at a regular interval.
  Tick 0 is always one.
- **What is the controller's limit?** The user gives it when packing, and the packed show records it.

## Rules that must always hold
1. Every bulb has exactly its original brightness at every tick.
2. No more effects are ever active than my controller's limit. What doesn't fit is sent as plain
   values, so a low limit makes a larger file and never a failure.
3. Starting at any cue point shows the same thing as playing from the beginning.
4. Playing needs two frames and the list of effects, however long the show is.
5. A damaged file is refused. It never crashes the player or lights the wrong bulbs.
6. A pack that fails leaves my files as they were.
