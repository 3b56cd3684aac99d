// The player's bounded list of effects.
must not panic

import ./effect { BulbCount, Effect }
import ./instructions { Damaged }

// The packed show's header has two bytes for it.
pub type Limit = Int where 0 <= it <= 0xffff

// The slots are allocated once. The first `count` are in use, in order along the string.
pub type ActiveEffects {
  pub readonly bulbs: BulbCount,
  pub readonly limit: Limit,
  slots: List<Effect>,
  count: Size = 0,
}
  claim @count <= @limit and @slots.size == @limit
  claim every effect in @slots { effect.fits(@bulbs) }
  claim is_in_order(@slots[..@count])

// Each effect ends before the later ones begin, so no two share a bulb.
pub spec fn is_in_order(effects: [Effect]) -> Bool {
  every later in 0..effects.size {
    every earlier in 0..later { effects[earlier].end <= effects[later].first }
  }
}

pub fn ActiveEffects.new(bulbs: BulbCount, limit: Limit) -> ActiveEffects {
  unused = Effect { rule: :fade(0), first: 0, end: 1, start: 0, stop: 0 }
  ActiveEffects { bulbs, limit, slots: List.filled(limit, unused) }
}

pub fn ActiveEffects.list(self) -> [Effect] {
  claim result.size <= @limit and is_in_order(result)

  @slots[..@count]
}

// Fails if the list is full, or if the effect leaves the string or shares a bulb with another.
pub fn ActiveEffects.add(edit self, effect: Effect) {
  if @count == @limit or not effect.fits(@bulbs) { fail Damaged {} }
  at = @slots[..@count].partition_point(other => other.end <= effect.first)
  if at < @count and @slots[at].first < effect.end { fail Damaged {} }

  @slots.copy_items(at, at + 1, @count - at)
  @slots[at] = effect
  @count += 1
}

pub fn ActiveEffects.remove_stopped(edit self, tick: Size) {
  var kept = 0
  for at in 0..@count {
    invariant every k in at..@count { @slots[k] == (old @slots)[k] }

    if @slots[at].stop > tick {
      @slots[kept] = @slots[at]
      kept += 1
    }
  }

  @count = kept
}
