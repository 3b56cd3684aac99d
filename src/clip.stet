import ./effect { BulbCount, Effect }

// The frames from one cue point up to the next. Its ticks are counted from that cue point.
pub type Clip {
  pub readonly bulbs: BulbCount,
  pub readonly ticks: Size = 0,
  values: List<u8>,  // A dark frame, as the player starts with, and then a frame for each tick.
}
  claim @values.size == (@ticks + 1) * @bulbs
  claim every bulb in 0..@bulbs { @values[bulb] == 0 }

pub fn Clip.new(bulbs: BulbCount) -> Clip { Clip { bulbs, values: List.filled(bulbs, u8(0)) } }

pub spec fn Clip.frames(self) -> List<List<u8>> { @first_frames(@ticks) }

spec fn Clip.first_frames(self, count: Int) -> List<List<u8>> {
  require 0 <= count <= @ticks

  claim result.size == count and every tick in 0..count { result[tick] == @frame(tick) }

  if count == 0 { return [] }
  @first_frames(count - 1) + [@values[count * @bulbs..(count + 1) * @bulbs]]
}

pub fn Clip.push(edit self, frame: [u8]) {
  require frame.size == @bulbs

  claim @ticks == old @ticks + 1 and @frame(old @ticks) == frame
  claim every tick in 0..old @ticks { @frame(tick) == (old self).frame(tick) }
  claim @frames() == (old self).frames() + [frame]

  @values.extend(frame)
  @ticks += 1
}

pub inline fn Clip.frame(self, tick: Int) -> [u8] { @frame_before(tick + 1) }

pub inline fn Clip.frame_before(self, tick: Int) -> [u8] {
  @values[tick * @bulbs..(tick + 1) * @bulbs]
}

pub inline fn Clip.has_changed(self, tick: Int, bulb: Int) -> Bool {
  @frame(tick)[bulb] != @frame_before(tick)[bulb]
}

// Writes what the effect would show for the bulbs from `first` on, in a player that has had every
// earlier bulb right.
pub inline fn Clip.predict(self, effect: Effect, tick: Size, first: Size, edit out: [u8]) {
  if effect.steps_at(tick) {
    effect.rule.draw(first, @frame_before(tick), @frame(tick), edit out)
  } else {
    out.copy_from(@frame_before(tick)[first..first + out.size])
  }
}
