import ./samples

test "a shift that goes round has a feed, but its feed doesn't, as that would list the whole lap" {
  clip = samples.drawn(200, 10, (tick, bulb) => (bulb - tick).floor_mod(200))
  shift = Effect { rule: :shift(1), first: 1, end: 200, start: 1, stop: 10 }
  feed = Effect { ..shift, rule: :shift(-199), first: 0, end: 1 }
  expect find_feed(clip, shift) == feed
  expect find_feed(clip, feed) is none
}
