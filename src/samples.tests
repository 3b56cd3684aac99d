// Shows for the other tests to use.
import random
import ./clip { Clip }
import ./effect { BulbCount }

// With few levels, generated bulbs often match each other, and fades reach both ends of the range.
pub table Level | value: u8 {
  off           | 0
  dim           | 1
  bright        | 254
  full          | 255
}

pub type FewBulbs = Int where 1 <= it <= 12

pub fn drawn(bulbs: BulbCount, ticks: Size, brightness: fn(Int, Int) -> Int) -> Clip {
  var clip = Clip.new(bulbs)
  for tick in 0..ticks {
    clip.push(List.filled_by(bulbs, bulb => u8(brightness(tick, bulb))))
  }

  clip
}

// Lays the levels out in frames, and drops those that don't fill one.
pub fn of_levels(bulbs: BulbCount, levels: [Level]) -> Clip {
  drawn(bulbs, levels.size / bulbs, (tick, bulb) => levels[tick * bulbs + bulb].value)
}

// Every bulb is at a random one of the levels at every tick.
pub fn flicker(bulbs: BulbCount, ticks: Size, seed: u8) -> Clip {
  var rng = random.new(seed)
  drawn(bulbs, ticks, (_, _) => Level.all[rng.below(Level.all.size)].value)
}

pub fn frames(clip: Clip) -> List<List<Int>> {
  List.filled_by(clip.ticks, tick => clip.frame(tick).map(value => Int(value)))
}
