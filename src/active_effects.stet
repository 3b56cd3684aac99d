// The player's bounded list of effects.
must not panic

import ./controller { EffectCount }
import ./effect { BulbCount, Effect }
import ./fraction { Fraction }
import ./instructions { Damaged }

// The slots are allocated once. The first `count` are in use, in order.
pub type ActiveEffects {
  pub readonly bulbs: BulbCount,
  pub readonly max_effects: EffectCount,
  slots: List<Effect>,
  count: Size = 0,
}
  claim @count <= @max_effects and @slots.size == @max_effects
  claim every effect in @slots { effect.fits(@bulbs) }
  claim is_in_order(@slots[..@count])

// Each effect precedes the later ones, so no two set the same bulb of a layer.
pub spec fn is_in_order(effects: [Effect]) -> Bool {
  every later in 0..effects.size {
    every earlier in 0..later { effects[earlier].precedes(effects[later]) }
  }
}

pub fn ActiveEffects.new(bulbs: BulbCount, max_effects: EffectCount) -> ActiveEffects {
  claim result.list() == []

  unused = Effect { rule: :fade(0), first: 0, end: 1, start: 0, stop: 0 }
  ActiveEffects { bulbs, max_effects, slots: List.filled(max_effects, unused) }
}

pub fn ActiveEffects.clear(edit self) { @count = 0 }

pub fn ActiveEffects.list(self) -> [Effect] {
  claim result.size <= @max_effects and is_in_order(result)

  @slots[..@count]
}

// An effect may start if the list has room, it stays on the string, and its bulbs are free in its
// layer.
pub spec fn may_start(effect: Effect, active: [Effect], bulbs: Int, max_effects: Int) -> Bool {
  active.size < max_effects
    and effect.stays_on(bulbs)
    and every other in active { other.precedes(effect) or effect.precedes(other) }
}

// The list with one more effect, and still in order.
pub spec fn with_started(effect: Effect, active: [Effect]) -> List<Effect> {
  at = active.find_where(other => effect.precedes(other)) else active.size
  active[..at] + [effect] + active[at..]
}

// The effects that go on at a tick.
pub spec fn not_stopped(active: [Effect], tick: Int) -> List<Effect> {
  active.filter(effect => tick < effect.stop)
}

pub fn ActiveEffects.add(edit self, effect: Effect) {
  claim succeeds == may_start(effect, (old self).list(), @bulbs, @max_effects)
  claim if succeeds { @list() == with_started(effect, (old self).list()) }

  if @count == @max_effects or not effect.fits(@bulbs) { fail Damaged {} }
  at = @slots[..@count].partition_point(other => other.is_before(effect.layer(), effect.first))
  if at < @count and not effect.is_before(@slots[at].layer(), @slots[at].first) { fail Damaged {} }

  @slots.copy_items(at, at + 1, @count - at)
  @slots[at] = effect
  @count += 1
}

pub spec fn has_dim_at(position: Int, active: [Effect]) -> Bool {
  0 <= position < active.size and active[position].rule is :dim(_)
}

// The list with a new level for one of its dims.
pub spec fn with_level(position: Int, level: Fraction, active: [Effect]) -> List<Effect> {
  require 0 <= position < active.size

  active[..position] + [Effect { ..active[position], rule: :dim(level) }] + active[position + 1..]
}

pub fn ActiveEffects.set_level(edit self, position: Size, level: Fraction) {
  claim succeeds == has_dim_at(position, (old self).list())
  claim if succeeds { @list() == with_level(position, level, (old self).list()) }

  if position >= @count or @slots[position].rule is not :dim(_) { fail Damaged {} }
  @slots[position].rule = :dim(level)
}

pub fn ActiveEffects.remove_stopped(edit self, tick: Size) {
  claim @list() == not_stopped((old self).list(), tick)

  var kept = 0
  for at in 0..@count {
    invariant every k in at..@count { @slots[k] == (old @slots)[k] }
    invariant @slots[..kept] == not_stopped((old @slots)[..at], tick)

    if @slots[at].stop > tick {
      @slots[kept] = @slots[at]
      kept += 1
    }
  }

  @count = kept
}
