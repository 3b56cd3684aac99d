// Reads a show as it was exported, with a brightness for every bulb at every tick.
import io
import ./effect { BulbCount }

pub data PartialFrame { tick: Size, bytes: Size }

pub fn each_frame<E>(take input: io.Reader, bulbs: BulbCount, visit: fn([u8]) fails E) {
  var tick = 0
  while input.fill(bulbs) >= bulbs {
    visit(input.buffered()[..bulbs])
    input.skip(bulbs)
    tick += 1
  }

  if input.buffered().size > 0 { fail PartialFrame { tick, bytes: input.buffered().size } }
}
