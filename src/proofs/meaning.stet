// Why instructions that play within one limit show the same within any higher one.
part of meaning

// The two are the same, except that this one's limit may be lower.
pub spec fn Setting.is_within(self, higher: Setting) -> Bool {
  @controller.max_effects <= higher.controller.max_effects
    and @controller == Controller { ..higher.controller, max_effects: @controller.max_effects }
    and @ticks == higher.ticks
}

pub proof fn higher_limit_shows_the_same(setting: Setting, higher: Setting, body: [u8]) {
  require setting.is_within(higher)

  claim every ticks: Int {
    if state_after(setting, body, ticks) returns state {
      state_after(higher, body, ticks) returns same and same == state
    }
  } by {
    state_with_higher_limit(setting, higher, body, ticks)
  }
}

proof fn state_with_higher_limit(setting: Setting, higher: Setting, body: [u8], ticks: Int) {
  require setting.is_within(higher)
  decreases ticks

  claim if state_after(setting, body, ticks) returns state {
    state_after(higher, body, ticks) returns same and same == state
  }

  if ticks > 0 {
    state_with_higher_limit(setting, higher, body, ticks - 1)
    if state_after(setting, body, ticks - 1) returns before {
      effects = not_stopped(before.effects, ticks - 1)
      kept = with_pictures(before.effects, ticks - 2, before.previous, before.frame)
      obeyed_with_higher_limit(setting, higher, ticks - 1, kept, [], effects, before.rest)
      obeyed_with_higher_limit(setting, higher, ticks - 1, before.frame, [], effects, before.rest)
    }
  }
}

proof fn obeyed_with_higher_limit(
  setting: Setting,
  higher: Setting,
  tick: Int,
  previous: [u8],
  left: [u8],
  effects: [Effect],
  bytes: [u8],
) {
  require setting.is_within(higher)
  decreases bytes.size

  claim if obeyed(setting, tick, previous, left, effects, bytes) returns state {
    obeyed(higher, tick, previous, left, effects, bytes) returns same and same == state
  }
}
