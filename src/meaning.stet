// What a section's instructions show, worked out one bulb at a time. None of this runs. It's the
// definition that the player is proved to follow.
part proofs/meaning

import ./active_effects { has_dim_at, may_start, not_stopped, with_level, with_started }
import ./controller { Controller }
import ./effect { Effect }
import ./instructions { Damaged, first_order }

// What a body is played with: the show's controller, and how many ticks its section has.
pub spec data Setting { controller: Controller, ticks: Int }

// All that's carried from one tick to the next. `previous` is what the frame was drawn from, which
// has the dims' pictures. `rest` is the instructions that haven't been read.
pub spec data State {
  frame: List<u8>,
  previous: List<u8>,
  effects: List<Effect>,
  quiet_ticks: Int,
  rest: List<u8>,
}

// The state after some ticks. A cue point starts from a dark frame, with no effects.
pub spec fn state_after(setting: Setting, body: [u8], ticks: Int) -> State fails Damaged {
  if ticks > 0 {
    return next_state(setting, ticks - 1, state_after(setting, body, ticks - 1))
  }

  dark = repeated_byte(0, max(setting.controller.bulbs, 0))
  State { frame: dark, previous: dark, effects: [], quiet_ticks: 0, rest: body }
}

// A body has to end with its last tick.
pub spec fn State.is_finished(self) -> Bool { @quiet_ticks == 0 and @rest.size == 0 }

pub spec fn next_state(setting: Setting, tick: Int, before: State) -> State fails Damaged {
  previous = if setting.controller.knows_props and tick > 0 {
    with_pictures(before.effects, tick - 1, before.previous, before.frame)
  } else {
    before.frame
  }

  effects = not_stopped(before.effects, tick)
  if before.quiet_ticks == 0 {
    return obeyed(setting, tick, previous, [], effects, before.rest)
  }

  frame = painted(effects, tick, previous, [], setting.controller.bulbs)
  State { frame, previous, effects, quiet_ticks: before.quiet_ticks - 1, rest: before.rest }
}

// A tick's frame as the next tick reads it, with the picture of each dim that goes on.
pub spec fn with_pictures(effects: [Effect], tick: Int, previous: [u8], frame: [u8]) -> List<u8> {
  claim result.size == frame.size

  last = effects.last() else return frame
  last.kept(tick, previous, with_pictures(effects[..effects.size - 1], tick, previous, frame))
}

// Follows the rest of a tick's instructions. `left` is the new frame, up to its last patch so far.
pub spec fn obeyed(
  setting: Setting,
  tick: Int,
  previous: [u8],
  left: [u8],
  effects: [Effect],
  bytes: [u8],
) -> State fails Damaged {
  decreases bytes.size

  Controller { bulbs, max_effects, knows_props } = setting.controller
  (order, rest) = first_order(bytes, tick)
  match order {
    :start(effect) => {
      if left.size > 0 or effect.stop > setting.ticks { fail Damaged {} }
      if effect.rule.is_for_props() and not knows_props { fail Damaged {} }
      if not may_start(effect, effects, bulbs, max_effects) { fail Damaged {} }
      obeyed(setting, tick, previous, left, with_started(effect, effects), rest)
    }
    :patch(gap, values) => {
      if left.size + gap + values.size > bulbs { fail Damaged {} }
      patched = painted(effects, tick, previous, left, left.size + gap) + values
      obeyed(setting, tick, previous, patched, effects, rest)
    }
    :level(position, level) => {
      if not has_dim_at(position, effects) { fail Damaged {} }
      obeyed(setting, tick, previous, left, with_level(position, level, effects), rest)
    }
    :picture(first, values) => {
      end = first + values.size
      if not (knows_props and 0 <= first and end <= previous.size) { fail Damaged {} }
      obeyed(setting, tick, previous[..first] + values + previous[end..], left, effects, rest)
    }
    :end(quiet_ticks) => {
      frame = painted(effects, tick, previous, left, bulbs)
      State { frame, previous, effects, quiet_ticks, rest }
    }
  }
}

// Carries a frame on from `left` up to the bulb `end`, with no patches.
pub spec fn painted(
  effects: [Effect],
  tick: Int,
  previous: [u8],
  left: [u8],
  end: Int,
) -> List<u8> {
  claim result.size == max(end, left.size)

  if end <= left.size { return left }
  so_far = painted(effects, tick, previous, left, end - 1)
  so_far + [next_brightness(effects, tick, previous, so_far)]
}

// The bulb after `left` follows the effect that takes a step over it, and holds steady if none
// does. No effect that may start reads off the string, so the zeros are never used.
pub spec fn next_brightness(effects: [Effect], tick: Int, previous: [u8], left: [u8]) -> u8 {
  bulb = left.size
  effect =
    effects.first_where(each => moves(each, tick, bulb)) else return previous.get(bulb) else 0

  u8(effect.rule.brightness(bulb, previous, left) else 0)
}

pub spec fn moves(effect: Effect, tick: Int, bulb: Int) -> Bool {
  effect.rule is not :picture_shift(_)
    and effect.first <= bulb < effect.end
    and (tick - effect.start) % effect.period == 0
}
