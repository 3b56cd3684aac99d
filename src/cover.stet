// The effects that have been chosen for a clip. No two share a bulb of a layer at the same tick.
import ./controller { EffectCount }
import ./dim { Dim }
import ./effect { Effect, Layer, Rule }

pub type Cover {
  pub readonly max_effects: EffectCount,
  pub readonly effects: List<Effect> = [],
  pub readonly dims: Map<Size, Dim> = Map(),  // By their positions in `effects`.

  // For each tick, the positions in `effects` of the active ones, in the player's order.
  pub readonly active: List<List<Size>>,
}
  // No tick has more effects than the controller allows.
  claim every at_tick in @active { at_tick.size <= @max_effects }

pub fn Cover.new(ticks: Size, max_effects: EffectCount) -> Cover {
  Cover { max_effects, active: List.filled(ticks, List<Size>()) }
}

pub fn Cover.is_full(self, tick: Size) -> Bool { @active[tick].size >= @max_effects }

pub fn Cover.most_active(self) -> EffectCount {
  claim result <= @max_effects

  @active.max_by(at_tick => at_tick.size)?.size else 0
}

// Returns whether another effect could have the bulbs first..end at this tick.
pub fn Cover.has_room(self, tick: Size, first: Int, end: Int, layer: Layer = :frame) -> Bool {
  if @is_full(tick) { return false }
  next = @effect_at(tick, layer, @count_before(tick, layer, first)) else return true
  next.first >= end
}

// Returns the first bulb of the frame from this one on that's free at this tick.
pub fn Cover.skip_taken(self, tick: Size, bulb: Size) -> Size {
  // So a walk along the string always gets to its end.
  claim result >= bulb

  var free = bulb, position = @count_before(tick, :frame, bulb)
  while @effect_at(tick, :frame, position) is some(next) and next.first <= free < next.end {
    free = next.end
    position += 1
  }

  free
}

// Narrows low..high to the frame's free bulbs around one that's free at this tick.
pub fn Cover.narrow(self, tick: Size, bulb: Size, edit low: Int, edit high: Int) {
  position = @count_before(tick, :frame, bulb)
  if @effect_at(tick, :frame, position - 1) is some(left) { low = max(low, left.end) }
  if @effect_at(tick, :frame, position) is some(right) { high = min(high, right.first) }
}

// Adds the effect if there's room for it at all of its ticks, and returns whether there was.
pub fn Cover.add(edit self, effect: Effect) -> Bool {
  for tick in effect.start..effect.stop {
    if not @has_room(tick, effect.first, effect.end, effect.layer()) { return false }
  }

  for tick in effect.start..effect.stop {
    at = @count_before(tick, effect.layer(), effect.first)
    @active[tick].insert(at, @effects.size)
  }

  @effects.push(effect)
  true
}

// Adds a dim without its picture shifts, and returns whether there was room.
pub fn Cover.add_dim(edit self, dim: Dim) -> Bool {
  if not @add(dim.effect()) { return false }
  @dims[@effects.size - 1] = dim
  true
}

// An effect's rule stays the same, apart from a dim's level.
pub fn Cover.rule_at(self, id: Size, tick: Size) -> Rule {
  rule = @effects[id].rule
  if rule is :dim(_) { :dim(@dims[id].pose_at(tick).level) } else { rule }
}

// Counts a tick's effects that are listed before this bulb of a layer.
inline fn Cover.count_before(self, tick: Size, layer: Layer, bulb: Int) -> Size {
  @active[tick].partition_point(id => @effects[id].is_before(layer, bulb))
}

// Returns the effect at a position in a tick's list, if there is one and it's in the layer.
inline fn Cover.effect_at(self, tick: Size, layer: Layer, position: Int) -> read Effect? {
  id = try @active[tick].get(position)
  if @effects[id].layer() == layer { @effects[id] } else { none }
}
