// What each effect does to a range of bulbs. A bulb that no effect covers holds steady.
must not panic

import ./fraction { Fraction }

// A player allocates its frames before it has seen any of them, so the format has to bound them.
pub const max_bulbs = 1 << 24
pub const max_period = 255

pub type BulbCount = Int where 1 <= it <= max_bulbs
pub type Bulb = Int where 0 <= it <= max_bulbs  // A bulb's number, or the end of a range.
pub type Step = Int where -255 <= it <= 255
pub type Offset = Int where -max_bulbs <= it <= max_bulbs
pub type Period = Int where 1 <= it <= max_period
pub type Axis = Int where 0 <= it <= 2 * max_bulbs

// Divides the whole string into pixels of three or four bulbs, one of which starts at `phase`.
pub data Grid { pixel_size: GridSize, phase: Phase }

// These are bytes, so that a pixel mirror doesn't make every effect larger.
pub type GridSize = u8 where 3 <= it <= 4
pub type Phase = u8 where 0 <= it <= 3

// Returns the first bulb of the pixel that has this one.
pub inline fn Grid.pixel_start(self, bulb: Size) -> Int {
  claim result == bulb - @channel(bulb)

  bulb - if @pixel_size == 3 { (bulb + 3 - @phase) % 3 } else { (bulb + 4 - @phase) % 4 }
}

// How many bulbs of its pixel come before a bulb.
spec fn Grid.channel(self, bulb: Int) -> Int {
  if @pixel_size == 3 { (bulb - @phase).floor_mod(3) } else { (bulb - @phase).floor_mod(4) }
}

// The first bulb of the pixel that's opposite a bulb's own.
spec fn Grid.opposite(self, axis: Int, bulb: Int) -> Int {
  axis - (bulb - @channel(bulb) + @pixel_size - 1)
}

// Returns the bulb that a pixel mirror copies to this one.
pub inline fn Grid.source(self, axis: Axis, bulb: Size) -> Int {
  claim result == @opposite(axis, bulb) + @channel(bulb)

  axis + 1 - @pixel_size + bulb - 2 * @pixel_start(bulb)
}

// A fade or a shift reads the last frame. A repeat or a mirror reads the one that's being drawn, so
// it may only look to the left, where the bulbs are finished.
//
// A dim reads the last frame too, but while it goes on, its bulbs there keep its picture in place
// of what they showed. That's why a picture needs no frame of its own.
//
// A chase isn't a rule, but what a viewer sees: a pattern that moves along. It's played by a shift,
// or by a picture shift if it's dimmed too.
pub type Rule =
  | fade(step: Step)
  | shift(by: Offset)
  | repeat(distance: BulbCount)
  | mirror(axis: Axis)
  | pixel_mirror(axis: Axis, grid: Grid)  // Each pixel keeps the order of its own bulbs.
  | dim(level: Fraction)
  | picture_shift(by: Offset)  // Moves a dim's picture, once a tick has been shown.

// Only a controller that knows props has the rule.
pub fn Rule.is_for_props(self) -> Bool { self is :pixel_mirror(_, _) | :dim(_) | :picture_shift(_) }

// The meaning of each rule.
pub spec fn Rule.brightness(self, bulb: Int, previous: [u8], frame: [u8]) -> Int? {
  match self {
    :fade(step) => min(max(Int(try previous.get(bulb)) + step, 0), 255)
    :shift(by) | :picture_shift(by) => Int(try previous.get(bulb - by))
    :repeat(distance) => Int(try frame.get(bulb - distance))
    :mirror(axis) => Int(try frame.get(axis - bulb))
    :pixel_mirror(axis, grid) => Int(try frame.get(grid.opposite(axis, bulb) + grid.channel(bulb)))
    :dim(level) => level.times(try previous.get(bulb))
  }
}

// The first bulb that the rule can apply to.
pub fn Rule.lowest(self) -> Int {
  match self {
    :fade(_) | :dim(_) => 0
    :shift(by) | :picture_shift(by) => max(by, 0)
    :repeat(distance) => distance
    :mirror(axis) => axis / 2 + 1
    :pixel_mirror(axis, grid) => grid.pixel_start(axis / 2 + grid.pixel_size)
  }
}

// The end of the bulbs that the rule can apply to.
pub fn Rule.highest(self, bulbs: Size) -> Int {
  match self {
    :fade(_) | :repeat(_) | :dim(_) => bulbs
    :shift(by) | :picture_shift(by) => bulbs + min(by, 0)
    :mirror(axis) => min(bulbs, axis + 1)
    :pixel_mirror(axis, grid) => min(bulbs, grid.pixel_start(axis + 1))
  }
}

// Writes the rule's brightness for the bulbs from `first` on. `finished` is as much of the new
// frame as is known.
pub simd fn Rule.draw(self, first: Size, previous: [u8], finished: [u8], edit out: [u8]) {
  require @lowest() <= first, first + out.size <= @highest(previous.size), first <= finished.size
  require if self is :repeat(distance) { first + out.size - distance <= finished.size }

  claim every at in 0..out.size { @brightness(first + at, previous, finished) == Int(out[at]) }

  end = first + out.size
  match self {
    :fade(step) => {
      up = u8(max(step, 0))
      down = u8(max(-step, 0))
      for at, value in previous[first..end] {
        out[at] = value.saturating_add(up).saturating_sub(down)
      }
    }
    :shift(by) | :picture_shift(by) => out.copy_from(previous[first - by..end - by])
    :repeat(distance) => out.copy_from(finished[first - distance..end - distance])
    :mirror(axis) => {
      source = finished[axis + 1 - end..axis + 1 - first]
      for at in 0..out.size { out[at] = source[source.size - 1 - at] }
    }
    :pixel_mirror(axis, grid) => {
      for at in 0..out.size { out[at] = finished[grid.source(axis, first + at)] }
    }
    :dim(level) => level.scale(previous[first..end], edit out)
  }
}

// A rule that applies to the bulbs first..end during the ticks start..stop. It takes a step at the
// first of those and then once in every period, and holds its bulbs steady in between.
pub data Effect { rule: Rule, first: Bulb, end: Bulb, start: Size, stop: Size, period: Period = 1 }

// What an effect sets: the frame that's shown, or a picture that's kept for the next tick. Active
// effects of one layer can't share a bulb, but a picture shift does share its dim's.
pub type Layer = frame | picture

pub inline fn Effect.layer(self) -> Layer {
  if @rule is :picture_shift(_) { :picture } else { :frame }
}

// Active effects are listed from left to right, with the picture shifts after all the others. If
// neither of two precedes the other, they can't be active together.
pub spec fn Effect.precedes(self, other: Effect) -> Bool {
  if (@rule is :picture_shift(_)) == (other.rule is :picture_shift(_)) {
    @end <= other.first
  } else {
    other.rule is :picture_shift(_)
  }
}

// Returns whether the effect precedes one that starts at this bulb of a layer.
pub inline fn Effect.is_before(self, layer: Layer, bulb: Int) -> Bool {
  if @layer() == layer { @end <= bulb } else { layer is :picture }
}

pub fn Effect.steps_at(self, tick: Size) -> Bool { @period == 1 or (tick - @start) % @period == 0 }

// A tick's frame as the next tick reads it, once the effect has kept its picture there.
pub spec fn Effect.kept(self, tick: Int, previous: [u8], frame: [u8]) -> List<u8> {
  claim result.size == frame.size

  if previous.size != frame.size or not @stays_on(frame.size) { return frame }
  match @rule {
    :dim(_) if tick + 1 < @stop => frame[..@first] + previous[@first..@end] + frame[@end..]
    :picture_shift(by) if (tick - @start) % @period == 0 =>
      frame[..@first] + previous[@first - by..@end - by] + frame[@end..]
    else => frame
  }
}

// Call this once a tick's frame has been shown. `previous` is what it was drawn from.
pub inline fn Effect.keep_picture(self, tick: Size, previous: [u8], edit frame: [u8]) {
  require previous.size == frame.size, @fits(frame.size)

  claim frame == @kept(tick, previous, old frame)

  by = match @rule {
    :dim(_) if tick + 1 < @stop => 0
    :picture_shift(by) if @steps_at(tick) => by
    else => return
  }

  frame[@first..@end].copy_from(previous[@first - by..@end - by])
}

// It has some bulbs, and neither sets nor reads any that's off the string or isn't finished.
pub spec fn Effect.stays_on(self, bulbs: Int) -> Bool {
  @first < @end <= bulbs and @rule.can_read(@first, bulbs) and @rule.can_read(@end - 1, bulbs)
}

spec fn Rule.can_read(self, bulb: Int, bulbs: Int) -> Bool {
  match self {
    :fade(_) | :dim(_) => true
    :shift(by) | :picture_shift(by) => 0 <= bulb - by < bulbs
    :repeat(distance) => 0 <= bulb - distance < bulb
    :mirror(axis) => 0 <= axis - bulb < bulb
    :pixel_mirror(axis, grid) =>
      0 <= grid.opposite(axis, bulb) <= bulb - grid.channel(bulb) - grid.pixel_size
  }
}

pub fn Effect.fits(self, bulbs: Size) -> Bool {
  claim result == @stays_on(bulbs)

  @rule.lowest() <= @first < @end <= @rule.highest(bulbs)
}
