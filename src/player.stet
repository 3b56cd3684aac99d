// The player, which is all that a controller has to run. It trusts nothing in its input.
must not panic

import cursor { Cursor }
import ./active_effects { ActiveEffects, is_in_order }
import ./controller { Controller }
import ./effect { BulbCount, Effect, Rule }
import ./instructions { Damaged, Instruction, Rest, first_instruction }
import ./meaning {
  Setting, State, moves, next_brightness, next_state, obeyed, painted, state_after, with_pictures,
}

// Plays the instructions from one cue point up to the next. Nothing is carried over from an earlier
// cue point: the first tick follows a dark frame, with no effects.
//
// The instructions may come in pieces that are cut anywhere, so it can pause partway through a
// tick.
pub type Player {
  pub readonly frame: List<u8>,
  pub readonly played: Size = 0,  // How many ticks have been played.
  pub readonly effects: ActiveEffects,
  pub readonly is_drawing: Bool = false,  // It's partway through a tick, so `frame` isn't whole.
  previous: List<u8>,
  knows_props: Bool,
  ticks: Size,               // How many the section has.
  quiet_ticks: Size = 0,     // How many of the coming ticks have no instructions.
  done: Size = 0,            // How many bulbs of this tick have been drawn.
  values_due: Size = 0,      // How many values of a patch are still to come.
  picture_at: Size? = none,  // Where they go in `previous`, if they're a picture's.
}
  claim @frame.size == @effects.bulbs and @previous.size == @effects.bulbs
  claim @done <= @effects.bulbs and (@picture_at else @done) + @values_due <= @effects.bulbs

pub type Progress =
  | new_frame   // The next tick is in `frame`.
  | needs_more  // What's left of the input has to be given again, with more after it.
  | finished    // There are no more ticks.

pub spec fn Player.setting(self) -> Setting { Setting { controller: @controller(), ticks: @ticks } }

pub spec fn Player.controller(self) -> Controller {
  Controller { bulbs: @effects.bulbs, max_effects: @effects.max_effects, knows_props: @knows_props }
}

// The state between two ticks, if `rest` is all the instructions that it hasn't read.
pub spec fn Player.state(self, rest: [u8]) -> State {
  State {
    frame: @frame,
    previous: @previous,
    effects: @effects.list(),
    quiet_ticks: @quiet_ticks,
    rest,
  }
}

// The state that those instructions give after the next tick, or the one that's partly drawn.
pub spec fn Player.next_state(self, rest: [u8]) -> State? {
  if not @is_drawing {
    return next_state(@setting(), @played, @state(rest)) catch _ { none }
  }

  if rest.size < @values_due { return none }
  values = rest[..@values_due]
  (previous, left) = if @picture_at is some(at) {
    (@previous[..at] + values + @previous[at + @values_due..], @frame[..@done])
  } else {
    (@previous, @frame[..@done] + values)
  }

  obeyed(@setting(), @played, previous, left, @effects.list(), rest[@values_due..]) catch _ { none }
}

// The state at the end of a tick that has been begun.
spec fn Player.outcome(self, rest: [u8]) -> State? {
  if @is_drawing { @next_state(rest) } else { some(@state(rest)) }
}

// Takes all the memory that playing needs, and starts a section of this many ticks.
pub fn Player.new(controller: Controller, ticks: Size) -> Player {
  claim result.controller() == controller and result.frame.size == controller.bulbs
  claim result.played == 0 and result.setting().ticks == ticks and not result.is_drawing
  claim every body: Rest {
    result.state(body.bytes) == state_after(result.setting(), body.bytes, 0)
  }

  frame = List.filled(controller.bulbs, u8(0))
  effects = ActiveEffects.new(controller.bulbs, controller.max_effects)
  Player { frame, effects, previous: frame, knows_props: controller.knows_props, ticks }
}

// A player for a whole show. It has nothing to play until `start_section`.
pub fn Player.idle(controller: Controller) -> Player {
  claim result.controller() == controller

  Player.new(controller, ticks: 0)
}

// Starts afresh at a cue point, in the memory that it has.
pub fn Player.start_section(edit self, ticks: Size) {
  claim never allocates
  claim @setting() == Setting { ..(old self).setting(), ticks }
  claim @played == 0 and not @is_drawing
  claim every body: Rest { @state(body.bytes) == state_after(@setting(), body.bytes, 0) }

  @frame.fill(0)
  @previous.fill(0)
  @effects.clear()
  (@ticks, @played, @quiet_ticks, @is_drawing) = (ticks, 0, 0, false)
}

// Works on the next tick. `has_more` says whether any instructions come after those in `input`.
pub fn Player.advance(edit self, edit input: Cursor, has_more: Bool) -> Progress {
  claim never allocates
  claim terminates
  claim @effects.max_effects == old @effects.max_effects
    and @effects.list().size <= @effects.max_effects
  claim @setting() == (old self).setting()
  claim input.rest == (old input.rest)[old input.remaining() - input.remaining()..]

  // It only asks for more once it has next to nothing left.
  claim if succeeds and result is :needs_more {
    has_more and input.remaining() < instructions.max_size and @played == old @played
  }

  claim if succeeds and result is :new_frame { @played == old @played + 1 and not @is_drawing }

  // Wherever the instructions are cut, it shows just what they mean, and refuses only those that
  // mean nothing.
  claim every later: Rest {
    if old @played < @ticks and (has_more or later.bytes == []) {
      (old self).next_state(old input.rest + later.bytes)
        == if fails {
          none
        } else if result is :needs_more {
          @next_state(input.rest + later.bytes)
        } else {
          some(@state(input.rest + later.bytes))
        }
    }
  }

  claim if succeeds { (result is :finished) == (old @played >= @ticks) }
  claim if old @played >= @ticks {
    succeeds == (@state(old input.rest).is_finished() and not has_more)
      and identical(self, old self)
  }

  if @played >= @ticks {
    if @quiet_ticks > 0 or not input.is_at_end() or has_more { fail Damaged {} }
    return :finished
  }

  if not @is_drawing { @begin_tick() }
  while @is_drawing {
    invariant every later: Rest {
      if has_more or later.bytes == [] {
        (old self).next_state(old input.rest + later.bytes) == @outcome(input.rest + later.bytes)
      }
    }

    @copy_values(edit input)
    if has_more and input.remaining() < instructions.max_size { return :needs_more }
    @obey_next(edit input)
  }

  @played += 1
  :new_frame
}

// A quiet tick is drawn at once. Any other is drawn from left to right, as its instructions come.
fn Player.begin_tick(edit self) {
  proved require not @is_drawing

  claim every rest: Rest { (old self).next_state(rest.bytes) == @outcome(rest.bytes) }

  if @knows_props and @played > 0 {
    keep_pictures(@effects.list(), @played - 1, @previous, edit @frame)
  }

  swap(edit @frame, edit @previous)
  @effects.remove_stopped(@played)
  (@done, @values_due) = (0, 0)
  @is_drawing = @quiet_ticks == 0
  if @quiet_ticks > 0 {
    @quiet_ticks -= 1
    @paint(0, @frame.size)
  }
}

fn keep_pictures(effects: [Effect], tick: Size, previous: [u8], edit frame: [u8]) {
  require previous.size == frame.size
  proved require every effect in effects { effect.fits(frame.size) }

  claim frame == with_pictures(effects, tick, previous, old frame)

  for effect in effects { effect.keep_picture(tick, previous, edit frame) }
}

// Takes as many of a patch's values as have arrived. So if any are still due, the input is empty.
fn Player.copy_values(edit self, edit input: Cursor) {
  proved require @is_drawing

  claim succeeds and (@values_due == 0 or input.is_at_end())
  claim every later: Rest {
    (old self).next_state(old input.rest + later.bytes) == @next_state(input.rest + later.bytes)
  }

  values = input.bytes(min(@values_due, input.remaining())) catch _ { fail Damaged {} }
  if @picture_at is some(at) {
    @previous[at..at + values.size].copy_from(values)
    @picture_at = at + values.size
  } else {
    @frame[@done..@done + values.size].copy_from(values)
    @done += values.size
  }

  @values_due -= values.size
}

// Reads an instruction and follows it. If values are still due, the input has ended, so this fails.
fn Player.obey_next(edit self, edit input: Cursor) {
  proved require @is_drawing and (@values_due == 0 or input.is_at_end())

  claim every later: Rest {
    if old input.remaining() >= instructions.max_size or later.bytes == [] {
      (old self).next_state(old input.rest + later.bytes)
        == if fails { none } else { @outcome(input.rest + later.bytes) }
    }
  }

  @obey(instructions.read(edit input, @played))
}

fn Player.obey(edit self, instruction: Instruction) {
  proved require @is_drawing and @values_due == 0

  claim every all: Rest {
    if first_instruction(all.bytes, @played) returns first and first.0 == instruction {
      (old self).next_state(all.bytes) == if fails { none } else { @outcome(first.1) }
    }
  }

  match instruction {
    :start(effect) => {
      if @done > 0 or effect.stop > @ticks { fail Damaged {} }
      if effect.rule.is_for_props() and not @knows_props { fail Damaged {} }
      @effects.add(effect)
    }
    :values(gap, bulbs) => {
      @done = @paint_gap(@done, gap, bulbs)
      (@picture_at, @values_due) = (none, bulbs)
    }
    :picture(first, bulbs) => {
      if not @knows_props or first + bulbs > @previous.size { fail Damaged {} }
      (@picture_at, @values_due) = (first, bulbs)
    }
    :level(position, level) => @effects.set_level(position, level)
    :fill(gap, bulbs, value) => {
      first = @paint_gap(@done, gap, bulbs)
      @done = first + bulbs
      @frame[first..@done].fill(value)
    }
    :end(quiet_ticks) => {
      @quiet_ticks = quiet_ticks
      @paint(@done, @frame.size)
      @is_drawing = false
    }
  }
}

// Paints the bulbs that come before a patch, and returns the patch's first bulb.
fn Player.paint_gap(edit self, done: Size, gap: Size, patch_size: Size) -> Size {
  claim succeeds == (done + gap + patch_size <= @frame.size)
  claim if succeeds { result == done + gap and result + patch_size <= @frame.size }
  claim if succeeds {
    @frame[..result] == painted(@effects.list(), @played, @previous, (old @frame)[..done], result)
  }

  if done + gap + patch_size > @frame.size { fail Damaged {} }
  @paint(done, done + gap)
  done + gap
}

// Sets a range of bulbs that no patch covers.
fn Player.paint(edit self, first: Size, end: Size) {
  require first <= end <= @frame.size

  claim @frame[..end] == painted(@effects.list(), @played, @previous, (old @frame)[..first], end)

  paint(@effects.list(), @played, first, end, @previous, edit @frame)
  proof is_painted_in_turn(@effects.list(), @played, first, end, @previous, @frame)
}

fn paint(effects: [Effect], tick: Size, first: Size, end: Size, previous: [u8], edit frame: [u8]) {
  require first <= end <= frame.size, previous.size == frame.size
  proved require is_in_order(effects), every effect in effects { effect.fits(frame.size) }

  claim every bulb in first..end { is_painted(effects, tick, bulb, previous, frame) }
  claim every bulb in 0..first { frame[bulb] == (old frame)[bulb] }

  var done = first
  painting = effects[..count_before_picture_shifts(effects)]
  skipped = painting.partition_point(effect => effect.end <= first)
  for at in skipped..painting.size {
    invariant first <= done <= end
    invariant every bulb in first..done { is_painted(effects, tick, bulb, previous, frame) }
    invariant every k in 0..at {
      not effects[k].steps_at(tick) or min(effects[k].end, end) <= done
    }

    invariant every k in at..painting.size { done <= max(first, effects[k].first) }

    effect = effects[at]
    from = max(effect.first, done)
    to = min(effect.end, end)
    if from >= to { break }
    if not effect.steps_at(tick) { continue }
    frame[done..from].copy_from(previous[done..from])
    apply(effect.rule, from, to, previous, edit frame)
    done = to
  }

  frame[done..end].copy_from(previous[done..end])
}

// Picture shifts come last, and most shows have none.
inline fn count_before_picture_shifts(effects: [Effect]) -> Size {
  proved require is_in_order(effects), every effect in effects { effect.first < effect.end }

  claim result <= effects.size
  claim every at, effect in effects { (effect.rule is :picture_shift(_)) == (at >= result) }

  if effects.is_empty() or effects[effects.size - 1].rule is not :picture_shift(_) {
    return effects.size
  }

  effects.partition_point(effect => effect.rule is not :picture_shift(_))
}

// A bulb follows the effect that takes a step over it, and holds steady if none does.
spec fn is_painted(effects: [Effect], tick: Size, bulb: Int, previous: [u8], frame: [u8]) -> Bool {
  require 0 <= bulb < frame.size, previous.size == frame.size

  (every effect in effects {
    if moves(effect, tick, bulb) {
      effect.rule.brightness(bulb, previous, frame) == Int(frame[bulb])
    }
  }) and ((any effect in effects { moves(effect, tick, bulb) }) or frame[bulb] == previous[bulb])
}

// A frame whose bulbs are each painted right is the one that painting them in turn gives.
proof fn is_painted_in_turn(
  effects: [Effect],
  tick: Size,
  first: Int,
  end: Int,
  previous: [u8],
  frame: [u8],
) {
  require 0 <= first <= end <= frame.size, previous.size == frame.size
  require every effect in effects { effect.stays_on(frame.size) }
  require every bulb in first..end { is_painted(effects, tick, bulb, previous, frame) }
  decreases end

  claim frame[..end] == painted(effects, tick, previous, frame[..first], end)

  if end > first {
    is_painted_in_turn(effects, tick, first, end - 1, previous, frame)
  }
}

fn apply(rule: Rule, first: Size, end: Size, previous: [u8], edit frame: [u8]) {
  require rule.lowest() <= first <= end <= rule.highest(frame.size), previous.size == frame.size

  claim every bulb in first..end { rule.brightness(bulb, previous, frame) == Int(frame[bulb]) }
  claim every bulb in 0..first { frame[bulb] == (old frame)[bulb] }

  if rule is :repeat(distance) and distance < end - first {
    // It reads bulbs that it has just written.
    for bulb in first..end { frame[bulb] = frame[bulb - distance] }
  } else {
    rule.draw(first, previous, frame[..first], edit frame[first..end])
  }
}
