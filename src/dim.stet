// A prop's picture, and how it's shown at each of a run of ticks.
import ./effect { Bulb, Effect, max_period }
import ./fraction { Fraction }

// At one tick, the picture has gone `turn` bulbs round the prop to the right.
pub data Pose { level: Fraction, turn: Bulb = 0 }

pub data Dim { first: Bulb, picture: List<u8>, start: Size, poses: List<Pose> }

pub fn Dim.end(self) -> Bulb { @first + @picture.size }

pub fn Dim.stop(self) -> Size { @start + @poses.size }

pub fn Dim.pose_at(self, tick: Size) -> Pose { @poses[tick - @start] }

pub fn Dim.during(self, start: Size, stop: Size) -> Dim {
  Dim { first: @first, picture: @picture, start, poses: @poses[start - @start..stop - @start] }
}

pub fn Dim.effect(self) -> Effect {
  Effect { rule: :dim(@poses[0].level), first: @first, end: @end(), start: @start, stop: @stop() }
}

// Returns the level that has to be sent at a tick, if any does.
pub fn Dim.new_level(self, tick: Size) -> Fraction? {
  level = @pose_at(tick).level
  if tick > @start and level != @pose_at(tick - 1).level { level } else { none }
}

pub fn Dim.picture_at(self, tick: Size, edit out: [u8]) {
  rotate(@picture, @pose_at(tick).turn, edit out)
}

pub fn rotate(values: [u8], turn: Size, edit out: [u8]) {
  out[..turn].copy_from(values[values.size - turn..])
  out[turn..].copy_from(values[..values.size - turn])
}

// Returns a shift for each run of equal, evenly spaced moves. Each goes the shorter way round.
pub fn Dim.picture_shifts(self) -> List<Effect> {
  size = @picture.size
  var shifts = List<Effect>()
  for tick in @start..@stop() - 1 {
    move = (@pose_at(tick + 1).turn - @pose_at(tick).turn).floor_mod(size)
    if move == 0 { continue }
    by = if 2 * move <= size { move } else { move - size }
    if shifts.last() is some(last)
        and last.rule == :picture_shift(by)
        and with_step(last, tick) is some(longer) {
      shifts[shifts.size - 1] = longer
    } else {
      (first, end) = (@first + max(by, 0), @end() + min(by, 0))
      shifts.push(Effect { rule: :picture_shift(by), first, end, start: tick, stop: tick + 1 })
    }
  }

  shifts
}

// Returns the shift with one more step, if that's in time with its others.
fn with_step(shift: Effect, tick: Size) -> Effect? {
  period = tick + 1 - shift.stop
  is_second = shift.stop == shift.start + 1
  if period > max_period or not (is_second or period == shift.period) { return none }
  Effect { ..shift, stop: tick + 1, period }
}

// Returns the second shift that brings the bulbs that leave one end of the prop in at the other.
pub fn feed_of(shift: Effect) -> Effect {
  :picture_shift(by) = shift.rule else panic("only a picture shift has this feed")
  lap = shift.end - shift.first
  if by > 0 {
    Effect { ..shift, rule: :picture_shift(-lap), first: shift.first - by, end: shift.first }
  } else {
    Effect { ..shift, rule: :picture_shift(lap), first: shift.end, end: shift.end - by }
  }
}
