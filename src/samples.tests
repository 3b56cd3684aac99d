// Shows for the other tests to use.
import random
import ./clip { Clip }
import ./effect { BulbCount, Effect, Grid, Rule }

// With few levels, generated bulbs often match each other, and fades reach both ends of the range.
pub table Level | value: u8 {
  off           | 0
  dim           | 1
  bright        | 254
  full          | 255
}

// A show's export, and the file that it was packed to.
pub data Packed { bulbs: Size, values: List<u8>, file: List<u8> }

pub type FewBulbs = Int where 1 <= it <= 12

// A brightness with no pattern to it, which is always the same for one `n`.
pub fn texture(n: Int, below: Int = 256) -> Int {
  var rng = random.new(n)
  rng.below(below)
}

// A texture that leaves room to brighten.
pub fn faint_texture(n: Int) -> Int { texture(n, below: 100) }

// Noise doesn't shrink, so its packed size is known.
pub fn noise(size: Size, seed: u8 = 1) -> List<u8> {
  var rng = random.new(seed)
  List.filled_by(size, _ => u8(rng.below(256)))
}

pub fn drawn(bulbs: BulbCount, ticks: Size, brightness: fn(Int, Int) -> Int) -> Clip {
  var clip = Clip.new(bulbs)
  for tick in 0..ticks {
    clip.push(List.filled_by(bulbs, bulb => u8(brightness(tick, bulb))))
  }

  clip
}

// Lays the levels out in frames, and drops those that don't fill one.
pub fn of_levels(bulbs: BulbCount, levels: [Level]) -> Clip {
  drawn(bulbs, levels.size / bulbs, (tick, bulb) => levels[tick * bulbs + bulb].value)
}

// Every bulb is at a random one of the levels at every tick.
pub fn flicker(bulbs: BulbCount, ticks: Size, seed: u8) -> Clip {
  var rng = random.new(seed)
  drawn(bulbs, ticks, (_, _) => Level.all[rng.below(Level.all.size)].value)
}

pub fn frames(clip: Clip) -> List<List<Int>> {
  List.filled_by(clip.ticks, tick => clip.frame(tick).map(value => Int(value)))
}

pub type Small = Int where 0 <= it <= 7
pub type ShortPeriod = Int where 1 <= it <= 3
pub type Kind = fade | shift | repeat | mirror | pixel_mirror

pub data Sketch {
  kind: Kind,
  parameter: Small,
  first: Small,
  bulbs: Small,
  start: Small,
  ticks: Small,
  period: ShortPeriod,
}

// Moves and cuts the effect to fit a clip, where it can.
pub fn Sketch.effect(self, bulbs: Size, ticks: Size, scale: Size) -> Effect? {
  rule: Rule = match @kind {
    :fade => :fade([-255, -254, -2, -1, 0, 1, 253, 255][@parameter])
    :shift => :shift(@parameter - 3)
    :repeat => :repeat(@parameter + 1)
    :mirror => :mirror(@parameter + @first * scale)
    :pixel_mirror => :pixel_mirror(8 + @bulbs + @first * scale, Grid {
      pixel_size: u8(3 + @parameter / 4),
      phase: u8(@parameter % 4),
    })
  }

  first = max(@first * scale, rule.lowest())
  end = min(first + (@bulbs + 1) * scale, rule.highest(bulbs))
  if first >= end { return none }
  stop = min(@start + (@ticks + 1) * scale, ticks)
  Effect { rule, first, end, start: @start, stop, period: @period }
}

pub type SketchedTick = Int where 0 <= it < 24

// Draws 24 ticks of 40 bulbs by running the effects, and then sets the sparkles' bulbs.
pub fn sketched(seed: u8, sketches: [Sketch], sparkles: [(u8, u8, Level)]) -> Clip {
  start = flicker(40, 1, seed)
  var clip = Clip.new(40), frame = copy start.frame(0)
  for tick in 0..24 {
    previous = copy frame
    for sketch in sketches {
      effect = sketch.effect(40, 24, scale: 3) else continue
      if not (effect.start <= tick < effect.stop and effect.steps_at(tick)) { continue }
      for bulb in effect.first..effect.end {
        effect.rule.draw(bulb, previous, frame[..bulb], edit frame[bulb..bulb + 1])
      }
    }

    for (at, bulb, level) in sparkles {
      if at % 24 == tick { frame[bulb % 40] = level.value }
    }

    clip.push(frame)
  }

  clip
}

// The clip as a raw export.
pub fn raw(clip: Clip) -> List<u8> {
  var values = List<u8>()
  for tick in 0..clip.ticks { values.extend(clip.frame(tick)) }
  values
}

// Draws 24 ticks of 40 bulbs. Bulbs 1 to 18 dim a picture that may chase, and the next 18 mirror
// them in pixels of three. The other bulbs fade.
pub fn dimmed(seed: u8, speed: Small, period: ShortPeriod, sparkles: [(u8, u8, Level)]) -> Clip {
  var rng = random.new(seed)
  picture = List.filled_by(18, _ => rng.below(256))
  levels = List.filled_by(24, _ => (rng.below(1500) - 250).clamp(0, 1000))
  drawn(40, 24, (tick, bulb) => {
    if sparkles.first_where(((at, lit, _)) => at % 24 == tick and lit % 40 == bulb)
        is some(sparkle) {
      return sparkle.2.value
    }

    if bulb is not 1..=36 { return 3 * tick + bulb }
    source = if bulb <= 18 { bulb - 1 } else { 34 - bulb + 2 * ((bulb - 1) % 3) }
    picture[(source + 3 * speed * (tick / period)) % 18] * levels[tick] / 1000
  })
}
