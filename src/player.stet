// The player, which is all that a controller has to run. It trusts nothing in its input.
must not panic

import cursor { Cursor }
import ./active_effects { ActiveEffects, Limit, is_in_order }
import ./effect { BulbCount, Effect, Rule }
import ./instructions { Damaged }
import ./meaning {
  Setting, State, moves, next_brightness, next_state, obeyed, painted, state_after,
}

// What a show is packed for.
pub data Controller { bulbs: BulbCount, max_effects: Limit }

// Plays the instructions from one cue point up to the next. Nothing is carried over from an earlier
// cue point: the first tick follows a dark frame, with no effects.
pub type Player {
  pub readonly frame: List<u8>,
  pub readonly played: Size = 0,  // How many ticks have been played.
  pub readonly effects: ActiveEffects,
  previous: List<u8>,
  ticks: Size,
  quiet_ticks: Size = 0,  // How many of the coming ticks have no instructions.
  input: Cursor,
}
  claim @frame.size == @effects.bulbs and @previous.size == @effects.bulbs

pub spec fn Player.setting(self) -> Setting {
  Setting { bulbs: @effects.bulbs, limit: @effects.limit, ticks: @ticks }
}

pub spec fn Player.state(self) -> State {
  State { frame: @frame, effects: @effects.list(), quiet_ticks: @quiet_ticks, rest: @input.rest }
}

pub fn Player.new(controller: Controller, ticks: Size, body: [u8]) -> Player {
  claim result.effects.limit == controller.max_effects and result.frame.size == controller.bulbs
  claim result.played == 0 and result.setting().ticks == ticks
  claim result.state() == state_after(result.setting(), body, 0)

  frame = List.filled(controller.bulbs, u8(0))
  effects = ActiveEffects.new(controller.bulbs, controller.max_effects)
  Player { frame, effects, previous: frame, ticks, input: cursor.new(body) }
}

// Puts the next tick in `frame`, or returns false if there are no more.
pub fn Player.advance(edit self) -> Bool {
  claim never allocates
  claim terminates
  claim @effects.limit == old @effects.limit and @effects.list().size <= @effects.limit
  claim @setting() == (old self).setting()

  // It shows just what the instructions mean, and refuses only those that mean nothing.
  spec before = (old self).state()
  claim if old @played < @ticks {
    if next_state(@setting(), old @played, before) returns after {
      succeeds and result and @state() == after and @played == old @played + 1
    } else {
      fails
    }
  }

  claim if old @played >= @ticks {
    succeeds == before.is_finished() and (fails or not result) and identical(self, old self)
  }

  if @played >= @ticks {
    if @quiet_ticks > 0 or not @input.is_at_end() { fail Damaged {} }
    return false
  }

  @draw_frame()
  @played += 1
  true
}

// Works out the next frame from left to right.
fn Player.draw_frame(edit self) {
  spec whole = next_state((old self).setting(), old @played, (old self).state())
  claim succeeds == (whole succeeds)
  claim if succeeds { @state() == whole }

  swap(edit @frame, edit @previous)
  @effects.remove_stopped(@played)
  if @quiet_ticks > 0 {
    @quiet_ticks -= 1
    @paint(0, @frame.size)
    return
  }

  var done: Size = 0
  loop {
    spec rest = obeyed(@setting(), @played, @previous, @frame[..done], @effects.list(), @input.rest)

    invariant (whole succeeds) == (rest succeeds)
    invariant if whole succeeds { whole == rest }

    match instructions.read(edit @input, @played) {
      :start(effect) => {
        if done > 0 or effect.stop > @ticks { fail Damaged {} }
        @effects.add(effect)
      }
      :values(gap, values) => {
        first = @paint_gap(done, gap, values.size)
        done = first + values.size
        @frame[first..done].copy_from(values)
      }
      :fill(gap, bulbs, value) => {
        first = @paint_gap(done, gap, bulbs)
        done = first + bulbs
        @frame[first..done].fill(value)
      }
      :end(quiet_ticks) => {
        @quiet_ticks = quiet_ticks
        @paint(done, @frame.size)
        return
      }
    }
  }
}

// Paints the bulbs that come before a patch, and returns the patch's first bulb.
fn Player.paint_gap(edit self, done: Size, gap: Size, patch_size: Size) -> Size {
  claim succeeds == (done + gap + patch_size <= @frame.size)
  claim if succeeds { result == done + gap and result + patch_size <= @frame.size }
  claim if succeeds {
    @frame[..result] == painted(@effects.list(), @played, @previous, (old @frame)[..done], result)
  }

  if done + gap + patch_size > @frame.size { fail Damaged {} }
  @paint(done, done + gap)
  done + gap
}

// Sets a range of bulbs that no patch covers.
fn Player.paint(edit self, first: Size, end: Size) {
  require first <= end <= @frame.size

  claim @frame[..end] == painted(@effects.list(), @played, @previous, (old @frame)[..first], end)

  paint(@effects.list(), @played, first, end, @previous, edit @frame)
  proof is_painted_in_turn(@effects.list(), @played, first, end, @previous, @frame)
}

fn paint(effects: [Effect], tick: Size, first: Size, end: Size, previous: [u8], edit frame: [u8]) {
  require first <= end <= frame.size, previous.size == frame.size
  proved require is_in_order(effects), every effect in effects { effect.fits(frame.size) }

  claim every bulb in first..end { is_painted(effects, tick, bulb, previous, frame) }
  claim every bulb in 0..first { frame[bulb] == (old frame)[bulb] }

  var done = first
  skipped = effects.partition_point(effect => effect.end <= first)
  for at in skipped..effects.size {
    invariant first <= done <= end
    invariant every bulb in first..done { is_painted(effects, tick, bulb, previous, frame) }
    invariant every k in 0..at {
      not effects[k].steps_at(tick) or min(effects[k].end, end) <= done
    }

    invariant every k in at..effects.size { done <= max(first, effects[k].first) }

    effect = effects[at]
    from = max(effect.first, done)
    to = min(effect.end, end)
    if from >= to { break }
    if not effect.steps_at(tick) { continue }
    frame[done..from].copy_from(previous[done..from])
    apply(effect.rule, from, to, previous, edit frame)
    done = to
  }

  frame[done..end].copy_from(previous[done..end])
}

// A bulb follows the effect that takes a step over it, and holds steady if none does.
spec fn is_painted(effects: [Effect], tick: Size, bulb: Int, previous: [u8], frame: [u8]) -> Bool {
  require 0 <= bulb < frame.size, previous.size == frame.size

  (every effect in effects {
    if moves(effect, tick, bulb) {
      effect.rule.brightness(bulb, previous, frame) == Int(frame[bulb])
    }
  }) and ((any effect in effects { moves(effect, tick, bulb) }) or frame[bulb] == previous[bulb])
}

// A frame whose bulbs are each painted right is the one that painting them in turn gives.
proof fn is_painted_in_turn(
  effects: [Effect],
  tick: Size,
  first: Int,
  end: Int,
  previous: [u8],
  frame: [u8],
) {
  require 0 <= first <= end <= frame.size, previous.size == frame.size
  require every effect in effects { effect.stays_on(frame.size) }
  require every bulb in first..end { is_painted(effects, tick, bulb, previous, frame) }
  decreases end

  claim frame[..end] == painted(effects, tick, previous, frame[..first], end)

  if end > first {
    is_painted_in_turn(effects, tick, first, end - 1, previous, frame)
  }
}

fn apply(rule: Rule, first: Size, end: Size, previous: [u8], edit frame: [u8]) {
  require rule.lowest() <= first <= end <= rule.highest(frame.size), previous.size == frame.size

  claim every bulb in first..end { rule.brightness(bulb, previous, frame) == Int(frame[bulb]) }
  claim every bulb in 0..first { frame[bulb] == (old frame)[bulb] }

  if rule is :repeat(distance) and distance < end - first {
    // It reads bulbs that it has just written.
    for bulb in first..end { frame[bulb] = frame[bulb - distance] }
  } else {
    rule.draw(first, previous, frame[..first], edit frame[first..end])
  }
}
