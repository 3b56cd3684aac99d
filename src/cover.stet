// The effects that have been chosen for a clip. No two share a place at the same tick, and for all
// but a picture shift, a place is a bulb.
import ./active_effects { Limit }
import ./dim { Dim }
import ./effect { Effect, Rule }

pub type Cover {
  pub readonly limit: Limit,
  pub readonly effects: List<Effect> = [],
  pub readonly dims: Map<Size, Dim> = Map(),  // By their positions in `effects`.

  // For each tick, the positions in `effects` of the active ones, in the player's order.
  pub readonly active: List<List<Size>>,
}
  // No tick has more effects than the controller allows.
  claim every at_tick in @active { at_tick.size <= @limit }

pub fn Cover.new(ticks: Size, limit: Limit) -> Cover {
  Cover { limit, active: List.filled(ticks, List<Size>()) }
}

pub fn Cover.is_full(self, tick: Size) -> Bool { @active[tick].size >= @limit }

pub fn Cover.most_active(self) -> Limit {
  claim result <= @limit

  @active.max_by(at_tick => at_tick.size)?.size else 0
}

// Returns whether another effect could have the bulbs first..end at this tick.
pub fn Cover.has_room(self, tick: Size, first: Int, end: Int) -> Bool {
  if @is_full(tick) { return false }
  next = @active[tick].get(@count_left_of(tick, first)) else return true
  @effects[next].first_place() >= end
}

// Returns the first bulb from this one on that's free at this tick.
pub fn Cover.skip_taken(self, tick: Size, bulb: Size) -> Size {
  // So a walk along the string always gets to its end.
  claim result >= bulb

  var free = bulb
  for id in @active[tick][@count_left_of(tick, bulb)..] {
    Effect { rule, first, end, .. } = @effects[id]
    if rule is :picture_shift(_) or not (first <= free < end) { break }
    free = end
  }

  free
}

// Narrows low..high to the free bulbs around one that's free at this tick.
pub fn Cover.narrow(self, tick: Size, bulb: Size, edit low: Int, edit high: Int) {
  at = @count_left_of(tick, bulb)
  if @active[tick].get(at - 1) is some(left) { low = max(low, @effects[left].end) }
  if @active[tick].get(at) is some(right) { high = min(high, @effects[right].first_place()) }
}

// Adds the effect if there's room for it at all of its ticks, and returns whether there was.
pub fn Cover.add(edit self, effect: Effect) -> Bool {
  for tick in effect.start..effect.stop {
    if not @has_room(tick, effect.first_place(), effect.end_place()) { return false }
  }

  for tick in effect.start..effect.stop {
    at = @count_left_of(tick, effect.first_place())
    @active[tick].insert(at, @effects.size)
  }

  @effects.push(effect)
  true
}

// Adds a dim without its picture shifts, and returns whether there was room.
pub fn Cover.add_dim(edit self, dim: Dim) -> Bool {
  if not @add(dim.effect()) { return false }
  @dims[@effects.size - 1] = dim
  true
}

// An effect's rule stays the same, apart from a dim's level.
pub fn Cover.rule_at(self, id: Size, tick: Size) -> Rule {
  rule = @effects[id].rule
  if rule is :dim(_) { :dim(@dims[id].pose_at(tick).level) } else { rule }
}

// Counts the active effects that lie wholly to the left of a bulb.
fn Cover.count_left_of(self, tick: Size, bulb: Int) -> Size {
  @active[tick].partition_point(id => @effects[id].end_place() <= bulb)
}
